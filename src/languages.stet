// The languages that ads can be ordered in.
import unicode
import server/backend { Tx, User }
import ./pieces { name_is_taken }
import ./state { as_artist, as_viewer, State, Viewer }

pub type Name = state.Name
pub data Language { key id: Text, name: Name, is_retired: Bool }

export query list(user: User, db: State) -> List<Language> { all_for(db, as_viewer(user)) }

pub fn all_for(db: State, viewer: Viewer) -> List<Language> {
  db.all_languages(viewer).map((id, saved) => {
    Language { id, name: saved.name, is_retired: saved.is_retired }
  })
}

export mutation add(user: User, edit db: State, edit tx: Tx, name: Name) -> Text {
  id = tx.new_id()
  check_name_is_free(db, as_artist(user), id, name)
  db.put_language(id, state.Language { name })
  id
}

// Two rows for one language would let the same ad be ordered, and made, under each.
fn check_name_is_free(db: State, artist: Viewer, id: Str, name: Str) {
  for other_id, other in db.all_languages(artist) {
    if other_id != id and unicode.name_key(other.name) == unicode.name_key(name) {
      fail name_is_taken(other.name, other.is_retired)
    }
  }
}
