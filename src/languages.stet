// The languages that ads can be ordered in.
import calls { Edit }
import server/backend { Tx, User }
import ./naming
import ./pieces { name_is_taken }
import ./state { as_artist, as_viewer, State, Viewer }

pub type Name = state.Name

// The counts leave out the pieces that are retired.
pub data Language { key id: Text, name: Name, is_retired: Bool, pieces: Int, ready_pieces: Int }

export query list(user: User, db: State) -> List<Language> { all_for(db, as_viewer(user)) }

pub fn all_for(db: State, viewer: Viewer) -> List<Language> {
  in_use = db.all_pieces(viewer).values().filter(piece => not piece.is_retired)
  db.all_languages(viewer).map((id, saved) => Language {
    id,
    name: saved.name,
    is_retired: saved.is_retired,
    pieces: in_use.size,
    ready_pieces: in_use.count(piece => piece.progress.is_ready_in(id)),
  })
}

export mutation add(user: User, edit db: State, edit tx: Tx, name: Name) -> Text {
  claim if succeeds {
    db.saved_language(result) == state.Language { name, is_retired: false }
  }

  claim db.has_same_work(old db)
  claim if (old db).has_no_twin_languages() { db.has_no_twin_languages() }

  id = tx.new_id()
  check_name_is_free(db, as_artist(user), id, name)
  db.put_language(id, state.Language { name })
  id
}

export mutation rename(user: User, edit db: State, id: Text, name: Edit<Name>) -> Name {
  claim if succeeds {
    (old db).saved_language(id) is some(was)
      and result == name.over(was.name)
      and db.saved_language(id) == state.Language { name: result, is_retired: was.is_retired }
  }

  claim db.has_same_work(old db)
  claim if (old db).has_no_twin_languages() { db.has_no_twin_languages() }

  artist = as_artist(user)
  saved = db.language_or_refuse(artist, id)
  new_name = name.over(saved.name)
  check_name_is_free(db, artist, id, new_name)
  db.put_language(id, state.Language { ..saved, name: new_name })
  new_name
}

// A retired language can't go in new orders. The ads that are already in it go on as before.
export mutation set_retired(user: User, edit db: State, id: Text, is_retired: Bool) {
  claim if succeeds { db.saved_language(id)?.is_retired == is_retired }
  claim db.has_same_work(old db)

  db.put_language(id, state.Language { ..db.language_or_refuse(as_artist(user), id), is_retired })
}

// Two rows for one language would let the same ad be ordered, and made, under each.
fn check_name_is_free(db: State, artist: Viewer, id: Str, name: Str) {
  naming.check_can_be_seen(name)
  for other_id, other in db.all_languages(artist) {
    if other_id != id and naming.key_of(other.name) == naming.key_of(name) {
      fail name_is_taken(other.name, other.is_retired)
    }
  }
}
