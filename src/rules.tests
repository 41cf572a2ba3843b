// These tests break each rule on purpose. The mutations never do, so nothing else would notice if
// one were weakened.

fn sample_state() -> State {
  var sample = State {}
  sample.languages.insert("en", Language { name: "English" })
  sample.pieces.insert("intro", Piece { kind: :opening, name: "Intro" })
  sample
}

// Returns whether the rules let this person make this edit to the sample.
fn is_allowed(user_id: Str, role: Role, make_edit: fn(edit State)) -> Bool {
  before = sample_state()
  var after = copy before, tx = saved_state.fake_tx(user_id, Moment.epoch(), role.rank())
  make_edit(edit after)
  saved_state.run_rules(before, after, edit tx)
  tx.broken_rule is none
}

test "only an admin can set someone else's name" {
  expect is_allowed("ann", :newcomer, db => db.names.put("ann", "Ann"))
  expect not is_allowed("bo", :artist, db => db.names.put("ann", "Ann"))
  expect is_allowed("bo", :admin, db => db.names.put("ann", "Ann"))
}

test "only artists change a language, and none is deleted" {
  (id, dutch) = (each("en", "nl"), Language { name: "Dutch" })
  expect is_allowed("ada", :artist, db => db.languages.put(id, dutch))
  expect not is_allowed("mia", :marketer, db => db.languages.put(id, dutch))
  expect not is_allowed("ada", :admin, db => db.languages.remove("en"))
}

test "only artists change a piece, and none is deleted or changes its kind" {
  (id, hook) = (each("intro", "new"), Piece { kind: :opening, name: "Hook" })
  expect is_allowed("ada", :artist, db => db.pieces.put(id, hook))
  expect not is_allowed("mia", :marketer, db => db.pieces.put(id, hook))
  expect not is_allowed("ada", :admin, db => db.pieces.remove("intro"))
  expect not is_allowed("ada", :admin, db => db.pieces.put("intro", Piece { ..hook, kind: :scene }))
}
