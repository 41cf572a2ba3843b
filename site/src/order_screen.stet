// Where a marketer ticks pieces and languages, and orders every combination of them.
import drafts
import editing { Draft }
import icons { Icon }
import router
import text_search
import widgets/combobox
import widgets/toasts
import ../../share/kinds { Kind }
import ../../share/limits { max_ads_at_once }
import ../../src/order_form
import ../../src/orders { CampaignName, Receipt, Terms }
import ../../src/pieces { Piece }
import ../../src/recipe { Choice }
import ./layout { Field, Shell }
import ./order_preview { OrderPreview }
import ./parts { KindIcon }

data Offer { key id: Text, name: Text, hint: Text = "", note: Text = "" }

// All that's been entered, which is kept on the device until it's ordered. `ticked` has ids.
data Basket { ticked: List<Text> = [], terms: Terms = Terms {} }

view OrderScreen() at "/order" in Shell {
  live menu = await Server.order_form.menu()
  var draft = Draft<Basket>.blank()
  live ticked = ids_in(@draft.ticked)

  live openings = offers_of(@menu.pieces, :opening)
  live scenes = offers_of(@menu.pieces, :scene)
  live closings = offers_of(@menu.pieces, :closing)
  live spoken = @menu.languages.map(language => Offer { id: language.id, name: language.name })

  // A piece that's retired while the form is open drops out of the choice.
  live choice = Choice {
    openings: ticked_ids(@openings, @ticked),
    scenes: ticked_ids(@scenes, @ticked),
    closings: ticked_ids(@closings, @ticked),
    languages: ticked_ids(@spoken, @ticked),
  }

  live sizes = sizes_of(@choice)
  live count = @sizes[0] * @sizes[1] * @sizes[2] * @sizes[3]
  live is_possible = 1 <= @count <= max_ads_at_once

  fn place(basket: Basket) -> Receipt { await Server.orders.place(@choice, basket.terms) }

  <title>"Order ads"</title>
  <header>
    <hgroup>
      <h1>"Order ads"</h1>
      <p>"Tick one or more in each column, and you'll get every combination."</p>
    </hgroup>
  </header>
  <div class="pickers">
    for kind in Kind.all key kind {
      offers = match kind {
        :opening => @openings
        :scene => @scenes
        :closing => @closings
      }
      <Picker title={kind.plural} offers={offers} ticked={edit @draft.ticked}>
        <KindIcon kind={kind}/>
      </Picker>
    }
    <Picker title="Languages" offers={@spoken} ticked={edit @draft.ticked}>
      <Icon name={icons.languages}/>
    </Picker>
  </div>
  <form
    class="card checkout"
    edits={edit @draft}
    key={1}
    on.submit={
      receipt = await place(form)
      form.reset()
      toasts.show(describe(receipt), kind: :success)
      router.push("/?mine=true")
    }
  >
    <Total count={@count} sizes={@sizes}/>
    <CampaignField name={edit @draft.terms.campaign} suggestions={@menu.campaigns}/>
    <Field label="Due (optional)" value={edit @draft.terms.due} type="date"/>
    <button class="primary" disabled={not @is_possible}>"Place order"</button>
    <drafts.Autosave name="order"/>
  </form>
  if @is_possible { <OrderPreview choice={@choice}/> }
}

fn offers_of(listed: [Piece], kind: Kind) -> List<Offer> {
  listed.filter(piece => piece.kind == kind).map(piece => {
    Offer {
      id: piece.id,
      name: piece.details.name,
      hint: progress_of(piece),
      note: piece.details.note,
    }
  })
}

fn progress_of(piece: Piece) -> Text {
  if piece.details.is_wordless {
    is_made = piece.ticks.any(tick => tick.version is :wordless)
    return if is_made { "Wordless, ready in every language" } else { "Wordless, not made yet" }
  }

  made = piece.ticks.count(tick => tick.version is :in_language(_))
  if made == 0 { "Not made yet" } else { "Made in {made.with_noun("language", "languages")}" }
}

fn ids_in(ticked: Draft<List<Text>>) -> Set<Text> {
  Set.of(ticked.value() else panic("any text fits a list of ids"))
}

fn ticked_ids(offers: [Offer], ticked: Set<Text>) -> List<Text> {
  offers.filter(offer => ticked.has(offer.id)).map(offer => offer.id)
}

// `children` is the title's icon.
view Picker(title: Str, offers: List<Offer>, edit ticked: Draft<List<Text>>, children: view()) {
  live ids = ids_in(@ticked)
  live has_all = offers.all(offer => @ids.has(offer.id))

  fn set_ticked(changed: List<Text>, is_ticked: Bool) {
    others = ids_in(@ticked).into_list().filter(id => not changed.has(id))
    @ticked.set(if is_ticked { others + changed } else { others })
  }

  <div class="picker" role="group" aria-label={title}>
    <div class="row">
      <h2>children(){title}</h2>
      if offers.size > 1 {
        verb = if @has_all { "None" } else { "All" }
        <button
          class="link end"
          aria-label="{verb} of the {title.lower_ascii()}"
          on.click={set_ticked(offers.map(offer => offer.id), not @has_all)}
        >
          {verb}
        </button>
      }
    </div>
    if offers.is_empty() { <p class="empty">"The artists haven't listed any yet."</p> }
    <div class="offers">
      for offer in offers {
        tip: Text? = if offer.note.is_blank() { none } else { offer.note }
        <label class="offer" data-tip={tip}>
          <input
            type="checkbox"
            aria-label={offer.name}
            data-tip={tip}
            checked={@ids.has(offer.id)}
            on.change={set_ticked([offer.id], checked)}
          />
          <span class="two-lines">{offer.name}<small>{offer.hint}</small></span>
        </label>
      }
    </div>
  </div>
}

// The list draws every option, so it's given only the first that match.
view CampaignField(edit name: Draft<CampaignName>, suggestions: List<Text>) {
  live matches = suggestions.filter(it => text_search.contains(it, @name.text().trim()))

  <div>
    <label class="suggesting">
      <span>"Campaign (optional)"</span>
      <combobox.Combobox
        text={@name.text()}
        options={@matches[..min(@matches.size, 50)]}
        no_options=""
        form-part={edit @name}
        on.input={editing.enter(edit @name, value)}
        on.pick={editing.enter(edit @name, value)}
      >
        view row(suggestion) { {suggestion} }
      </combobox.Combobox>
    </label>
  </div>
}

fn sizes_of(choice: Choice) -> List<Int> {
  [choice.openings.size, choice.scenes.size, choice.closings.size, choice.languages.size]
}

view Total(count: Int, sizes: List<Int>) {
  <p class="sum" role="status">
    <strong>{count.with_noun("ad", "ads")}</strong>
    <small>
      if count == 0 {
        "Tick at least one in each column."
      } else if count > max_ads_at_once {
        "Order at most {max_ads_at_once} at once."
      } else {
        {sizes.map(size => "{size}").join(" × ")}
      }
    </small>
  </p>
}

fn describe(receipt: Receipt) -> Text {
  placed = "Ordered {receipt.placed.with_noun("ad", "ads")}."
  if receipt.repeated == 0 { return placed }
  repeated = "{placed} You had already ordered {receipt.repeated} more."
  if receipt.brought_forward == 0 { return repeated }
  "{repeated} {receipt.brought_forward.with_noun("due date was", "due dates were")} brought forward."
}
