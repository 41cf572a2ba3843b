// The list of pieces, with a section for each kind.
import icons { Icon }
import text_search
import extra/data_table/showing { PageSize }
import widgets/menus
import ../../share/kinds { Kind }
import ../../src/account
import ../../src/languages
import ../../src/pieces { Piece }
import ../../src/queue
import ./layout { Shell }
import ./parts { KindIcon, VideoLocation }
import ./piece_forms { AddedPiece, EditPieceDialog, NewPieceDialog }
import ./piece_pages { page_size_for, PageButtons, piece_pages }
import ./tick_boxes { TickBoxes }

view PiecesScreen(edit search: Text = "", edit retired: Bool = false) at "/pieces" in Shell {
  live me = await Server.account.me()
  live all = await Server.pieces.list()
  live all_languages = await Server.languages.list()
  live backlog = await Server.queue.list()
  live waiting = Map.of(@backlog.jobs, job => (job.video, job.finishes + job.helps))
  live shown_languages = @all_languages.filter(language => @retired or not language.is_retired)
  live shown = @all.filter(piece => {
    (@retired or not piece.is_retired) and text_search.contains(piece.details.name, @search)
  })

  <title>"Pieces"</title>
  <header>
    <hgroup>
      <h1>"Pieces"</h1>
      <p>"Ticked videos are made, and a number says how many ads are waiting for one."</p>
    </hgroup>
    <div class="row piece-filters">
      <label><input type="checkbox" role="switch" checked={edit @retired}/>"Show retired"</label>
      <input
        type="search"
        aria-label="Find a piece"
        placeholder="Find a piece"
        value={edit @search}
      />
    </div>
  </header>
  for kind in Kind.all key kind {
    <KindSection
      kind={kind}
      listed={@shown.filter(piece => piece.kind == kind)}
      page_size={page_size_for(@shown_languages.size)}
      search={@search}
      may_make={@me.may_make}
      on.add={if not text_search.contains(value.name, @search) { @search = "" }}
    >
      view ticks(piece) {
        <TickBoxes
          piece={piece}
          offered={@shown_languages}
          waiting={@waiting}
          may_make={@me.may_make}
        />
      }
    </KindSection>
  }
}

// `listed` has only the pieces that `search` finds.
view KindSection(
  kind: Kind,
  listed: List<Piece>,
  page_size: PageSize,
  search: Text,
  may_make: Bool,
  ticks: view(Piece),
  on.add: AddedPiece,
) {
  live pages = piece_pages(listed.map(piece => piece.id), page_size, search)
  var is_adding = false
  var edited_id: Text? = none
  live edited = listed.first_where(piece => piece.id == @edited_id)

  <section class="pieces" id="pieces-{kind.name}" aria-label={kind.plural}>
    <header>
      <h2><KindIcon kind={kind}/>{kind.plural}</h2>
      if may_make {
        <button class="small" on.click={@is_adding = true}>
          <Icon name={icons.plus}/>
          "Add {kind.label.lower_ascii()}"
        </button>
      }
    </header>
    if not listed.is_empty() {
      <ul class="list">
        for piece in listed[@pages.start..@pages.end] {
          <PieceRow piece={piece} may_make={may_make} on.open_editor={@edited_id = piece.id}>
            ticks(piece)
          </PieceRow>
        }
      </ul>
      <PageButtons pages={@pages} kind={kind}/>
    } else if not search.is_blank() {
      <p class="muted">"None match."</p>
    } else {
      <p class="empty">"There are no {kind.plural.lower_ascii()} yet."</p>
    }
    <PieceEditor edited={@edited} edited_id={edit @edited_id}/>
    if @is_adding {
      <NewPieceDialog
        kind={kind}
        on.add={
          @pages.bring_into_view(value.id)
          on.add(value)
        }
        on.close={@is_adding = false}
      />
    }
  </section>
}

// This isn't in the piece's row, which someone else's change may move to another page.
view PieceEditor(edited: Piece?, edit edited_id: Text?) {
  // Otherwise the form of a piece that has left the list would open again when it's back.
  task forget_edited {
    run while @edited_id is not none and edited is none

    @edited_id = none
  }

  if edited is some(piece) {
    <EditPieceDialog piece={piece} on.close={@edited_id = none}/>
  }
}

view PieceRow(piece: Piece, may_make: Bool, on.open_editor, children: view()) {
  live details = piece.details

  <li id="piece-{piece.id}">
    <div class="about">
      <strong>{@details.name}</strong>
      if piece.is_retired { <span class="badge">"Retired"</span> }
      if not @details.note.is_blank() { <small>{@details.note}</small> }
      <VideoLocation location={@details.location} label="Videos"/>
    </div>
    children()
    if may_make {
      <menus.Menu class="ghost icon" aria-label="More for {@details.name}">
        view label() { <Icon name={icons.ellipsis}/> }
        <menus.MenuItem on.click={on.open_editor()}>"Edit"</menus.MenuItem>
        <menus.MenuItem on.click={await Server.pieces.set_retired(piece.id, not piece.is_retired)}>
          if piece.is_retired { "Bring back" } else { "Retire from new orders" }
        </menus.MenuItem>
      </menus.Menu>
    }
  </li>
}
