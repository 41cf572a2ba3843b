// The list of openings, gameplay scenes and closing cards, which artists keep.
import calls { Edit }
import server/backend { Now, Tx, User }
import ../share/kinds { Kind }
import ./account { name_of }
import ./naming
import ./readiness { Stamp, Version, Video }
import ./roles
import ./state { as_artist, as_viewer, Location, Name, Note, State, Viewer }

// What an artist can edit.
pub data Details { name: Name, note: Note = "", location: Location = "", is_wordless: Bool = false }

pub data Tick { version: Version, artist: Text, at: Moment }
pub data Piece { key id: Text, kind: Kind, details: Details, ticks: List<Tick>, is_retired: Bool }

fn details_of(saved: state.Piece) -> Details {
  Details {
    name: saved.name,
    note: saved.note,
    location: saved.location,
    is_wordless: saved.progress.is_wordless,
  }
}

export query list(user: User, db: State) -> List<Piece> { all_for(db, as_viewer(user)) }

pub fn all_for(db: State, viewer: Viewer) -> List<Piece> {
  db.all_pieces(viewer).map((id, saved) => Piece {
    id,
    kind: saved.kind,
    details: details_of(saved),
    ticks: saved.progress.made.map((version, stamp) => {
      Tick { version, artist: name_of(db, stamp.user_id), at: stamp.at }
    }),
    is_retired: saved.is_retired,
  })
}

// `is_planned` says that a wordless piece's video isn't made yet.
export mutation add(
  user: User,
  edit db: State,
  edit tx: Tx,
  kind: Kind,
  details: Details,
  is_planned: Bool = false,
) -> Text {
  // A wordless piece is ready at once unless it's only planned, and nothing else is ticked.
  claim if succeeds {
    db.saved_piece(result)?.progress.is_wordless == details.is_wordless
  }

  claim if succeeds {
    every version: Version {
      is_ticked(db, Video { piece_id: result, version })
        == (version is :wordless and details.is_wordless and not is_planned)
    }
  }

  claim if succeeds { db.differs_only_in_piece(old db, result) }
  claim if (old db).has_no_twin_pieces() { db.has_no_twin_pieces() }

  id = tx.new_id()
  Details { name, note, location, is_wordless } = details
  check_name_is_free(db, as_artist(user), id, kind, name)
  var piece = state.Piece { kind, name, note, location }
  piece.progress.set_wordless(is_wordless, is_planned, Stamp { user_id: user.id, at: tx.now })
  db.add_piece(id, piece)
  id
}

export mutation update(
  user: User,
  now: Now,
  edit db: State,
  id: Text,
  change: Edit<Details>,
  is_planned: Bool = false,
) -> Details {
  // What they typed is saved, and a piece that's retired stays so.
  claim if succeeds {
    (old db).saved_piece(id) is some(was)
      and db.saved_piece(id) is some(piece)
      and result == change.over(details_of(was))
      and (piece.name, piece.note, piece.location) == (result.name, result.note, result.location)
      and piece.is_retired == was.is_retired
  }

  // No language's tick is lost, and the wordless one only changes along with `is_wordless`.
  claim if succeeds {
    db.saved_piece(id)?.progress.is_wordless == result.is_wordless
  }

  claim if succeeds {
    has_switched = (old db).saved_piece(id)?.progress.is_wordless != result.is_wordless
    every version: Version {
      video = Video { piece_id: id, version }
      is_ticked(db, video)
        == if version is :wordless and has_switched {
          result.is_wordless and not is_planned
        } else {
          is_ticked(old db, video)
        }
    }
  }

  claim db.has_same_makers(old db, Video { piece_id: id, version: :wordless })
  claim db.differs_only_in_piece(old db, id)
  claim if (old db).has_no_twin_pieces() { db.has_no_twin_pieces() }

  // An edit that keeps the name is accepted, even if another saved name looks like it.
  claim if roles.with_rank(user.role).may(:make) and (old db).saved_piece(id) is some(was) {
    if change.over(details_of(was)) returns edited { edited.name != was.name or succeeds }
  }

  artist = as_artist(user)
  saved = db.piece_or_refuse(artist, id)
  Details { name, note, location, is_wordless } = change.over(details_of(saved))
  if name != saved.name { check_name_is_free(db, artist, id, saved.kind, name) }
  var piece = state.Piece { ..saved, name, note, location }
  piece.progress.set_wordless(is_wordless, is_planned, Stamp { user_id: user.id, at: now })
  db.put_piece(id, piece)
  details_of(piece)
}

// This takes the new value and isn't a toggle, so two artists who tick at once don't cancel out.
export mutation set_made(user: User, now: Now, edit db: State, video: Video, is_made: Bool) {
  // An artist can tick or untick any video that a piece needs, and no other tick changes.
  claim succeeds == (roles.with_rank(user.role).may(:make) and can_be_made(old db, video))
  claim if succeeds {
    every other: Video {
      is_ticked(db, other) == if other == video { is_made } else { is_ticked(old db, other) }
    }
  }

  // A tick belongs to whoever made it first, and only they may undo it.
  claim if succeeds and is_made {
    ticked_by(db, video) == (ticked_by(old db, video) else user.id)
  }

  // A tick may be undone, so it doesn't forget who was making the video.
  claim db.has_same_makers(old db, if is_made { none } else { video })
  claim db.differs_only_in_videos(old db, video.piece_id)

  var piece = piece_of(db, as_artist(user), video)
  piece.progress.set_made(video.version, is_made, Stamp { user_id: user.id, at: now })
  db.put_piece(video.piece_id, piece)
}

// For a tick that was a slip. Unlike unticking, it gives the video back to whoever was making it.
export mutation undo_tick(user: User, edit db: State, video: Video) {
  // An artist can undo their own tick and nobody else's, and nothing else changes.
  claim succeeds
    == (roles.with_rank(user.role).may(:make)
      and can_be_made(old db, video)
      and (ticked_by(old db, video) else user.id) == user.id)

  claim if succeeds {
    every other: Video {
      is_ticked(db, other) == (other != video and is_ticked(old db, other))
    }
  }

  claim db.has_same_makers(old db, none) and db.differs_only_in_videos(old db, video.piece_id)

  var piece = piece_of(db, as_artist(user), video)
  tick = piece.progress.made.swap_remove(video.version) else return
  if tick.user_id != user.id {
    fail calls.invalid("{name_of(db, tick.user_id)} ticked that off first, so it stays ticked.")
  }

  db.put_piece(video.piece_id, piece)
}

spec fn is_ticked(db: State, video: Video) -> Bool {
  db.saved_piece(video.piece_id) is some(piece) and piece.progress.made.has(video.version)
}

spec fn ticked_by(db: State, video: Video) -> Text? {
  db.saved_piece(video.piece_id)?.progress.made.get(video.version)?.user_id
}

spec fn can_be_made(db: State, video: Video) -> Bool {
  db.saved_piece(video.piece_id) is some(piece) and match video.version {
    :wordless => piece.progress.is_wordless
    :in_language(id) => not piece.progress.is_wordless and db.saved_language(id) is not none
  }
}

// Refuses a video that the piece doesn't need, as when a screen is out of date.
pub fn piece_of(db: State, artist: Viewer, video: Video) -> state.Piece {
  piece = db.piece_or_refuse(artist, video.piece_id)
  match video.version {
    :wordless if not piece.progress.is_wordless =>
      fail calls.invalid("{piece.name} has words, so it's made one language at a time.")
    :in_language(_) if piece.progress.is_wordless =>
      fail calls.invalid("{piece.name} is wordless, so it's made once for all languages.")
    :in_language(id) => _ = db.language_or_refuse(artist, id)
    :wordless => {}
  }

  piece
}

// A retired piece can't go in new orders. The ads that already have it keep it.
export mutation set_retired(user: User, edit db: State, id: Text, is_retired: Bool) {
  claim if succeeds {
    (old db).saved_piece(id) is some(was)
      and identical(db.saved_piece(id), some(state.Piece { ..was, is_retired }))
  }

  claim db.differs_only_in_piece(old db, id)
  claim db.has_same_work(old db) and db.has_same_makers(old db, none)

  db.put_piece(id, state.Piece { ..db.piece_or_refuse(as_artist(user), id), is_retired })
}

// Two rows for one piece would let the same ad be ordered, and made, with each.
fn check_name_is_free(db: State, artist: Viewer, id: Str, kind: Kind, name: Str) {
  naming.check_can_be_seen(name)
  name_key = naming.key_of(name)
  for other_id, other in db.all_pieces(artist) {
    if other_id != id and other.kind == kind and naming.key_of(other.name) == name_key {
      fail name_is_taken(other.name, other.is_retired)
    }
  }
}

pub fn name_is_taken(name: Str, is_retired: Bool) -> calls.CallError {
  hint = if is_retired { " It's retired, and can be brought back." } else { "" }
  calls.invalid("{name} is already on the list.{hint}", field: "name")
}
