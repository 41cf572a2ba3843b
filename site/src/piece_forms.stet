// The dialogs that add a piece and edit one.
import editing { Draft }
import widgets/dialog
import ../../share/kinds { Kind }
import ../../src/pieces { Details, Piece }
import ./layout { Field, FormFooter }

pub data AddedPiece { id: Text, name: Text }

pub view NewPieceDialog(kind: Kind, on.add: AddedPiece, on.close) {
  live title = "New {kind.label.lower_ascii()}"
  var draft = Draft<Details>.blank()

  <dialog.Dialog aria-label={@title} on.close={on.close()}>
    <form
      edits={edit @draft}
      key={kind}
      on.submit={
        name = @draft.name.text()
        id = await Server.pieces.add(kind, form)
        on.add(AddedPiece { id, name })
        on.close()
      }
    >
      <h2>{@title}</h2>
      <PieceFields details={edit @draft} was_wordless={false}/>
      <FormFooter dismiss="Cancel" submit="Add" on.close={on.close()}/>
    </form>
  </dialog.Dialog>
}

pub view EditPieceDialog(piece: Piece, on.close) {
  live title = "Edit {piece.kind.label.lower_ascii()}"
  var draft = Draft.of(piece.details)

  <dialog.Dialog aria-label={@title} on.close={on.close()}>
    <form
      edits={edit @draft}
      key={piece.id}
      on.submit={
        await Server.pieces.update(piece.id, form)
        on.close()
      }
    >
      <h2>{@title}</h2>
      <PieceFields details={edit @draft} was_wordless={piece.details.is_wordless}/>
      <FormFooter dismiss="Cancel" submit="Save" on.close={on.close()}/>
    </form>
  </dialog.Dialog>
}

view PieceFields(edit details: Draft<Details>, was_wordless: Bool) {
  <Field label="Name" value={edit @details.name} required autofocus autocomplete="off"/>
  <label>"What happens in it" <textarea value={edit @details.note}></textarea></label>
  <Field
    label="Where its videos are kept"
    placeholder="A link or a folder"
    value={edit @details.location}
  />
  <label>
    <input type="checkbox" aria-label="Wordless" checked={edit @details.is_wordless}/>
    "Wordless"
    <small>"It has no speech or text, so it counts as ready in every language."</small>
  </label>
  if @details.is_wordless.value() == true and not was_wordless {
    <label><input type="checkbox" name="is_planned"/> "Its video isn't made yet"</label>
  }
}
