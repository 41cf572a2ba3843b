// What a campaign's owner can do to the whole of it.
import calls
import router
import time
import widgets/dialog
import widgets/toasts
import ../../share/kinds { Kind }
import ../../src/campaign_changes
import ../../src/campaigns { Sheet, Summary }
import ../../src/orders { CampaignName }
import ../../src/swaps { Candidate }
import ./ad_orders { confirm_canceling }
import ./layout { Field, FormFooter }

pub view CampaignActions(sheet: Sheet, may_order: Bool) {
  live campaign = sheet.summary
  live decision = calls.deciding_on(sheet.edition)
  var is_moving = false
  var is_renaming = false
  var is_swapping = false

  fn swap(asked: Swap) {
    swapped = await Server.swaps.swap(@decision.seen, asked.old_id, asked.new_id, asked.merging)
    toasts.show("{swapped.with_noun("ad was", "ads were")} swapped.")
  }

  fn cancel() {
    title = copy @campaign.title
    leaving = await Server.campaign_changes.leaving_ads(@campaign.id)
    ads = leaving.with_noun("open ad", "open ads")
    detail =
      "All its orders are removed, and {ads} will leave the lists. Assembled ads stay assembled."
    if not await confirm_canceling("Cancel {title}?", detail) { return }
    await Server.campaign_changes.cancel(@decision.seen, leaving)
    toasts.show("Canceled {title}.")
    router.replace("/campaigns")
  }

  <div class="row">
    <button on.click={@is_moving = true}>"Move"</button>
    <button on.click={@is_renaming = true}>"Rename"</button>
    if may_order {
      <button on.click={@is_swapping = true}>"Swap a piece"</button>
    }
    <button on.click={await cancel()}>"Cancel campaign"</button>
  </div>
  if @is_moving {
    <MoveDialog
      campaign={@campaign}
      on.move={await Server.campaign_changes.move(@decision.seen, value)}
      on.close={@is_moving = false}
    />
  }
  if @is_renaming {
    <RenameDialog
      campaign={@campaign}
      on.rename={await Server.campaign_changes.rename(@decision.seen, value)}
      on.close={@is_renaming = false}
    />
  }
  if @is_swapping {
    <SwapDialog campaign={@campaign} on.swap={await swap(value)} on.close={@is_swapping = false}/>
  }
}

view MoveDialog(campaign: Summary, on.move: time.Date?, on.close) {
  fn move(due: time.Date?) { await on.move(due) }

  <dialog.Dialog aria-label="Move the campaign" on.close={on.close()}>
    // allow(unchecked-edit): It's refused if the campaign has changed since it was shown.
    <form
      on.submit={
        await move(form)
        on.close()
      }
    >
      <h2>"Move {campaign.title}"</h2>
      <p>"Every order in it takes this date. Leave it blank for none."</p>
      <Field label="New date" name="due" type="date" value={campaign.tally.due} autofocus/>
      <FormFooter dismiss="Close" submit="Save" on.close={on.close()}/>
    </form>
  </dialog.Dialog>
}

view RenameDialog(campaign: Summary, on.rename: CampaignName, on.close) {
  fn rename(name: CampaignName) { await on.rename(name) }

  <dialog.Dialog aria-label="Rename the campaign" on.close={on.close()}>
    // allow(unchecked-edit): It's refused if the campaign has changed since it was shown.
    <form
      on.submit={
        await rename(form)
        on.close()
      }
    >
      <h2>"Rename {campaign.title}"</h2>
      <Field label="New name" name="name" value={campaign.title} autocomplete="off" autofocus/>
      <FormFooter dismiss="Close" submit="Save" on.close={on.close()}/>
    </form>
  </dialog.Dialog>
}

// `merging` is how many ads the owner has agreed will become one with another.
data Swap { old_id: Text, new_id: Text, merging: Int }

view SwapDialog(campaign: Summary, on.swap: Swap, on.close) {
  live pieces = Server.swaps.candidates(campaign.id)

  fn swap(old_id: Text, new_id: Text) {
    merging = await Server.swaps.merging_ads(campaign.id, old_id, new_id)
    if merging > 0 and not await confirm_merging(merging, campaign.title) { return }
    await on.swap(Swap { old_id, new_id, merging })
    on.close()
  }

  <dialog.Dialog aria-label="Swap a piece" on.close={on.close()}>
    // allow(unchecked-edit): It's refused if the campaign has changed since it was shown.
    <form on.submit={await swap(form)}>
      <h2>"Swap a piece in {campaign.title}"</h2>
      <p>
        "Every open ad that has the old piece gets the new one, and keeps its date. "
        "Assembled ads stay as they are."
      </p>
      if @pieces.failure is some(error) { <p class="alert danger">{error.message}</p> }
      if campaign.is_finished { <p class="alert">"All of its ads are assembled."</p> }
      <SwapFields pieces={@pieces else []}/>
      <FormFooter dismiss="Close" submit="Save" on.close={on.close()}/>
    </form>
  </dialog.Dialog>
}

fn confirm_merging(count: Int, title: Str) -> Bool {
  merging = count.with_noun("ad will become one with an ad", "ads will become one with ads")
  await dialog.confirm(
    "Merge {count.with_noun("ad", "ads")} for good?",
    "{merging} that {title} already has. Swapping back won't separate them.",
    accept: "Yes, swap",
    decline: "No, keep",
    is_destructive: true,
  )
}

// Each list begins with a blank, so that nothing is chosen for someone whose choice is withdrawn.
view SwapFields(pieces: [Candidate]) {
  var old_id = ""
  live old_kind = pieces.first_where(it => it.id == @old_id)?.kind
  live others = pieces.filter(it => it.kind == @old_kind and it.id != @old_id and not it.is_retired)

  <div>
    <label>
      "Old piece"
      <select name="old_id" value={edit @old_id} required autofocus>
        <option value="">"Choose…"</option>
        for kind in Kind.all if pieces.any(it => it.is_in_use and it.kind == kind) {
          <optgroup label={kind.plural}>
            for piece in pieces if piece.is_in_use and piece.kind == kind {
              <option value={piece.id}>
                if piece.is_retired { "{piece.name} (retired)" } else { {piece.name} }
              </option>
            }
          </optgroup>
        }
      </select>
    </label>
  </div>
  <div>
    <label>
      "New piece"
      <select name="new_id" required>
        <option value="">"Choose…"</option>
        for piece in @others { <option value={piece.id}>{piece.name}</option> }
      </select>
    </label>
  </div>
  if @old_kind is some(kind) and @others.is_empty() {
    <p class="alert">
      "There's no other {kind.label.lower_ascii()} to use. An artist can add one."
    </p>
  }
}
