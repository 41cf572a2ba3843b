// The dialogs that add a piece and edit one.
import editing { Draft }
import widgets/dialog
import ../../share/kinds { Kind }
import ../../src/pieces { Details, Piece }
import ./layout { Field }

pub view NewPieceDialog(kind: Kind, on.close) {
  live title = "New {kind.label.lower_ascii()}"
  var draft = Draft<Details>.blank()

  <dialog.Dialog aria-label={@title} on.close={on.close()}>
    <form
      edits={edit @draft}
      key={kind}
      on.submit={
        _ = await Server.pieces.add(kind, form)
        on.close()
      }
    >
      <h2>{@title}</h2>
      <PieceFields details={edit @draft}/>
      <footer>
        <button type="button" on.click={on.close()}>"Cancel"</button>
        <button class="primary">"Add"</button>
      </footer>
    </form>
  </dialog.Dialog>
}

pub view EditPieceDialog(piece: Piece, on.close) {
  live title = "Edit {piece.kind.label.lower_ascii()}"
  var draft = Draft.of(piece.details)

  <dialog.Dialog aria-label={@title} on.close={on.close()}>
    <form
      edits={edit @draft}
      key={piece.id}
      on.submit={
        await Server.pieces.update(piece.id, form)
        on.close()
      }
    >
      <h2>{@title}</h2>
      <PieceFields details={edit @draft}/>
      <footer>
        <button type="button" on.click={on.close()}>"Cancel"</button>
        <button class="primary">"Save"</button>
      </footer>
    </form>
  </dialog.Dialog>
}

view PieceFields(edit details: Draft<Details>) {
  <Field label="Name" value={edit @details.name} required autofocus autocomplete="off"/>
  <label>"What happens in it" <textarea value={edit @details.note}></textarea></label>
  <Field
    label="Where its videos are kept"
    placeholder="A link or a folder"
    value={edit @details.location}
  />
}
