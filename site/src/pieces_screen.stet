// The list of pieces, with a section for each kind.
import icons { Icon }
import text_search
import widgets/menus
import ../../share/kinds { Kind }
import ../../src/account
import ../../src/languages
import ../../src/pieces { Piece }
import ../../src/queue
import ./layout { Shell }
import ./parts { KindIcon, VideoLocation }
import ./piece_forms { EditPieceDialog, NewPieceDialog }
import ./tick_boxes { TickBoxes }

view PiecesScreen(edit search: Text = "", edit retired: Bool = false) at "/pieces" in Shell {
  live me = await Server.account.me()
  live all = await Server.pieces.list()
  live all_languages = await Server.languages.list()
  live backlog = await Server.queue.list()
  live waiting = Map.of(@backlog.jobs, job => (job.video, job.finishes + job.helps))
  live shown_languages = @all_languages.filter(language => @retired or not language.is_retired)
  live shown = @all.filter(piece => {
    (@retired or not piece.is_retired) and text_search.contains(piece.details.name, @search)
  })

  <title>"Pieces"</title>
  <header>
    <hgroup>
      <h1>"Pieces"</h1>
      <p>"Ticked videos are made, and a number says how many ads are waiting for one."</p>
    </hgroup>
    <div class="row piece-filters">
      <label><input type="checkbox" role="switch" checked={edit @retired}/>"Show retired"</label>
      <input
        type="search"
        aria-label="Find a piece"
        placeholder="Find a piece"
        value={edit @search}
      />
    </div>
  </header>
  for kind in Kind.all key kind {
    <KindSection
      kind={kind}
      listed={@shown.filter(piece => piece.kind == kind)}
      is_searching={not @search.is_blank()}
      may_make={@me.may_make}
    >
      view ticks(piece) {
        <TickBoxes
          piece={piece}
          offered={@shown_languages}
          waiting={@waiting}
          may_make={@me.may_make}
        />
      }
    </KindSection>
  }
}

view KindSection(
  kind: Kind,
  listed: List<Piece>,
  is_searching: Bool,
  may_make: Bool,
  ticks: view(Piece),
) {
  var is_adding = false

  <section class="pieces" aria-label={kind.plural}>
    <header>
      <h2><KindIcon kind={kind}/>{kind.plural}</h2>
      if may_make {
        <button class="small" on.click={@is_adding = true}>
          <Icon name={icons.plus}/>
          "Add {kind.label.lower_ascii()}"
        </button>
      }
    </header>
    if not listed.is_empty() {
      <ul class="list">
        for piece in listed {
          <PieceRow piece={piece} may_make={may_make}>ticks(piece)</PieceRow>
        }
      </ul>
    } else if is_searching {
      <p class="muted">"None match."</p>
    } else {
      <p class="empty">"There are no {kind.plural.lower_ascii()} yet."</p>
    }
    if @is_adding {
      <NewPieceDialog kind={kind} on.close={@is_adding = false}/>
    }
  </section>
}

view PieceRow(piece: Piece, may_make: Bool, children: view()) {
  live details = piece.details
  var is_editing = false

  <li>
    <div class="about">
      <strong>{@details.name}</strong>
      if piece.is_retired { <span class="badge">"Retired"</span> }
      if not @details.note.is_blank() { <small>{@details.note}</small> }
      <VideoLocation location={@details.location} label="Videos"/>
    </div>
    children()
    if may_make {
      <menus.Menu class="ghost icon" aria-label="More for {@details.name}">
        view label() { <Icon name={icons.ellipsis}/> }
        <menus.MenuItem on.click={@is_editing = true}>"Edit"</menus.MenuItem>
        <menus.MenuItem on.click={await Server.pieces.set_retired(piece.id, not piece.is_retired)}>
          if piece.is_retired { "Bring back" } else { "Retire from new orders" }
        </menus.MenuItem>
      </menus.Menu>
    }
    if @is_editing {
      <EditPieceDialog piece={piece} on.close={@is_editing = false}/>
    }
  </li>
}
