// The list of openings, gameplay scenes and closing cards, which artists keep.
import calls { Edit }
import unicode
import server/backend { Tx, User }
import ../share/kinds { Kind }
import ./state { as_artist, as_viewer, Location, Name, Note, State, Viewer }

// What an artist can edit.
pub data Details { name: Name, note: Note = "", location: Location = "" }
pub data Piece { key id: Text, kind: Kind, details: Details, is_retired: Bool }

fn details_of(saved: state.Piece) -> Details {
  Details { name: saved.name, note: saved.note, location: saved.location }
}

export query list(user: User, db: State) -> List<Piece> {
  db.all_pieces(as_viewer(user)).map((id, saved) => {
    Piece { id, kind: saved.kind, details: details_of(saved), is_retired: saved.is_retired }
  })
}

export mutation add(user: User, edit db: State, edit tx: Tx, kind: Kind, details: Details) -> Text {
  id = tx.new_id()
  Details { name, note, location } = details
  check_name_is_free(db, as_artist(user), id, kind, name)
  db.put_piece(id, state.Piece { kind, name, note, location })
  id
}

export mutation update(user: User, edit db: State, id: Text, change: Edit<Details>) -> Details {
  artist = as_artist(user)
  saved = db.piece(artist, id)
  Details { name, note, location } = change.over(details_of(saved))
  check_name_is_free(db, artist, id, saved.kind, name)
  edited = state.Piece { ..saved, name, note, location }
  db.put_piece(id, edited)
  details_of(edited)
}

// A retired piece can't go in new orders. The ads that already have it keep it.
export mutation set_retired(user: User, edit db: State, id: Text, is_retired: Bool) {
  db.put_piece(id, state.Piece { ..db.piece(as_artist(user), id), is_retired })
}

// Two rows for one piece would let the same ad be ordered, and made, with each.
fn check_name_is_free(db: State, artist: Viewer, id: Str, kind: Kind, name: Str) {
  name_key = unicode.name_key(name)
  for other_id, other in db.all_pieces(artist) {
    if other_id != id and other.kind == kind and unicode.name_key(other.name) == name_key {
      fail name_is_taken(other.name, other.is_retired)
    }
  }
}

pub fn name_is_taken(name: Str, is_retired: Bool) -> calls.CallError {
  hint = if is_retired { " It's retired, and can be brought back." } else { "" }
  calls.invalid("{name} is already on the list.{hint}", field: "name")
}
