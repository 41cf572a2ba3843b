// These tests break each rule on purpose. The mutations never do, so nothing else would notice if
// one were weakened.

const in_english = Recipe { opening: "intro", scene: "play", closing: "end", language: "en" }
const in_german = Recipe { ..in_english, language: "de" }
const an_order = Order { due: none, at: Moment.epoch() }
const mias_spring = CampaignKey { owner: "mia", id: "spring" }

// Gives this person an order for the ad in each of these campaigns, and in no other.
fn State.set_orders(edit self, number: Int, owner: Str, ids: [Text], order: Order = an_order) {
  for id in ids {
    @campaigns.put(CampaignKey { owner, id }, Campaign { name: id })
  }

  @orders.put((number, owner), Orders { by_campaign: Map.of(ids, id => (copy id, order)) })
}

// Every piece is made in English. Mia has ordered ad 1, which is in English, for a campaign.
fn sample_state() -> State {
  var sample = State {}
  sample.languages.insert("en", Language { name: "English" })
  sample.languages.insert("de", Language { name: "German" })
  var progress = Progress {}
  progress.set_made(:in_language("en"), true, Stamp { user_id: "ada", at: Moment.epoch() })
  sample.pieces.insert("intro", Piece { kind: :opening, name: "Intro", progress })
  sample.pieces.insert("play", Piece { kind: :scene, name: "Play", progress })
  sample.pieces.insert("end", Piece { kind: :closing, name: "End", progress })
  sample.ads.insert(1, Ad { recipe: in_english })
  sample.set_orders(1, "mia", ["spring"])
  sample
}

// Returns whether the rules let this person make this edit to the sample.
fn is_allowed(user_id: Str, role: Role, make_edit: fn(edit State)) -> Bool {
  is_allowed_from(sample_state(), user_id, role, make_edit)
}

fn is_allowed_from(before: State, user_id: Str, role: Role, make_edit: fn(edit State)) -> Bool {
  var after = copy before, tx = saved_state.fake_tx(user_id, Moment.epoch(), role.rank())
  make_edit(edit after)
  saved_state.run_rules(before, after, edit tx)
  tx.broken_rule is none
}

test "only an admin can set someone else's name" {
  expect is_allowed("ann", :newcomer, db => db.names.put("ann", "Ann"))
  expect not is_allowed("bo", :artist, db => db.names.put("ann", "Ann"))
  expect is_allowed("bo", :admin, db => db.names.put("ann", "Ann"))
}

// The sample has no accounts at all, so invitations.tests has the change that's allowed.
test "an invitation lasts only while its sender is an admin" {
  expect not is_allowed("bea", each(Role.artist, Role.admin), db => db.senders.put("cy", "bea"))
  var before = sample_state()
  before.senders.put("cy", "bea")
  expect not is_allowed_from(before, "ann", :admin, _ => {})
  expect not is_allowed_from(before, "cy", :artist, db => db.senders.remove("cy"))
  expect is_allowed_from(before, "ann", :admin, db => db.senders.remove("cy"))
}

test "only artists change a language, and nobody deletes one" {
  (id, dutch) = (each("en", "nl"), Language { name: "Dutch" })
  expect is_allowed("ada", :artist, db => db.languages.put(id, dutch))
  expect not is_allowed("mia", :marketer, db => db.languages.put(id, dutch))
  expect not is_allowed("ada", :admin, db => db.languages.remove("en"))
}

test "only artists change a piece, and nobody deletes one or changes its kind" {
  (id, hook) = (each("intro", "new"), Piece { kind: :opening, name: "Hook" })
  expect is_allowed("ada", :artist, db => db.pieces.put(id, hook))
  expect not is_allowed("mia", :marketer, db => db.pieces.put(id, hook))
  expect not is_allowed("ada", :admin, db => db.pieces.remove("intro"))
  expect not is_allowed("ada", :admin, db => db.pieces.put("intro", Piece { ..hook, kind: :scene }))
}

test "an ad is never removed, and what it's made of never changes" {
  expect not is_allowed("mia", :admin, db => db.ads.remove(1))
  expect not is_allowed("mia", :admin, db => db.ads.put(1, Ad { recipe: in_german }))
}

test "nobody can place, change or cancel someone else's order" {
  expect is_allowed("mia", :marketer, db => db.orders.remove((1, "mia")))
  role = each(Role.marketer, Role.admin)
  expect not is_allowed("max", role, db => db.orders.remove((1, "mia")))
  edited = Order { ..an_order, due: time.Date.parse("2030-01-01") }
  expect is_allowed("mia", :marketer, db => db.set_orders(1, "mia", ["spring"], edited))
  owner = each("mia", "meg")
  expect not is_allowed("max", role, db => db.set_orders(1, owner, ["spring"], edited))
}

test "nobody can rename someone else's campaign" {
  summer = Campaign { name: "Summer" }
  expect is_allowed("mia", :marketer, db => db.campaigns.put(mias_spring, summer))
  expect not is_allowed("max", :admin, db => db.campaigns.put(mias_spring, summer))
}

test "a campaign is saved just while it has an order" {
  launch = CampaignKey { owner: "mia", id: "launch" }
  expect not is_allowed("mia", :marketer, db => db.campaigns.remove(mias_spring))
  expect not is_allowed("mia", :marketer, db => db.campaigns.put(launch, Campaign { name: "L" }))
  expect not is_allowed("mia", :marketer, db => {
    db.set_orders(1, "mia", ["spring", "launch"])
    db.campaigns.remove(launch)
  })
}

test "the index refuses a person a second campaign with one name" {
  twin = Campaign { name: " SPRING" }
  expect sample_state().campaigns.has_conflict(CampaignKey { owner: "mia", id: "new" }, twin)
  expect not sample_state().campaigns.has_conflict(CampaignKey { owner: "max", id: "new" }, twin)
}

test "only an admin brings orders back, and no order changes as they do" {
  var before = sample_state()
  before.set_aside.put("mia", ())
  expect is_allowed_from(before, "boss", :admin, db => db.set_aside.remove("mia"))
  (user_id, role) = each(("mia", Role.marketer), ("ada", Role.artist))
  expect not is_allowed_from(before, user_id, role, db => db.set_aside.remove("mia"))
  expect not is_allowed_from(before, "mia", :admin, db => {
    db.set_aside.remove("mia")
    db.orders.remove((1, "mia"))
  })
}

// The sample has no accounts at all, so leavers.tests has the change that's allowed.
test "only a disabled account's orders are set aside" {
  expect not is_allowed("boss", :admin, db => db.set_aside.put("mia", ()))
}

test "only marketers place orders" {
  expect is_allowed("max", :marketer, db => db.set_orders(1, "max", ["spring"]))
  expect not is_allowed("ada", :artist, db => db.set_orders(1, "ada", ["spring"]))
  expect not is_allowed("mia", :artist, db => db.set_orders(1, "mia", ["spring", "launch"]))
  expect is_allowed("mia", :artist, db => db.set_orders(1, "mia", ["launch"]))
}

test "an ad has one piece of each kind, and a language" {
  expect is_allowed("mia", :marketer, db => db.ads.put(2, Ad { recipe: in_german }))
  recipe = each(
    Recipe { ..in_german, opening: "play" },
    Recipe { ..in_german, scene: "end" },
    Recipe { ..in_german, closing: "gone" },
    Recipe { ..in_german, language: "xx" },
  )
  expect not is_allowed("mia", :marketer, db => db.ads.put(2, Ad { recipe }))
}

test "identical ads are one ad" {
  expect is_allowed("max", :marketer, db => db.ads.put(2, Ad { recipe: in_german }))
  expect not is_allowed("max", :admin, db => db.ads.put(2, Ad { recipe: in_english }))
  expect not is_allowed("max", :admin, db => {
    for number in [2, 3] { db.ads.put(number, Ad { recipe: in_german }) }
  })
}

test "the index refuses a second ad with the same recipe too" {
  expect sample_state().ads.has_conflict(2, Ad { recipe: in_english })
  expect not sample_state().ads.has_conflict(2, Ad { recipe: in_german })
}

test "no two languages have one name, even if one is retired" {
  twin = Language { name: each("English", " ENGLISH "), is_retired: each(false, true) }
  expect is_allowed("ada", :artist, db => db.languages.put("en", twin))
  expect not is_allowed("ada", :admin, db => db.languages.put(each("de", "new"), twin))
}

test "no two pieces of one kind have one name, even if one is retired" {
  var before = sample_state()
  before.pieces.insert("cafe", Piece {
    kind: :opening,
    name: "Café",
    is_retired: each(false, true),
  })

  twin = Piece { kind: :opening, name: each("Café", " CAFÉ ", "Cafe\u{301}") }
  expect is_allowed_from(before, "ada", :artist, db => db.pieces.put("cafe", twin))
  expect not is_allowed_from(before, "ada", :admin, db => db.pieces.put(each("intro", "new"), twin))

  scene = Piece { ..twin, kind: :scene }
  expect is_allowed_from(before, "ada", :artist, db => db.pieces.put("new", scene))
}

test "an order's ad exists" {
  expect not is_allowed("mia", :marketer, db => db.set_orders(2, "mia", ["spring"]))
}

fn assembled_by(user_id: Str) -> Ad {
  Ad { recipe: in_english, assembly: Assembly { stamp: Stamp { user_id, at: Moment.epoch() } } }
}

test "only artists say whether an ad is assembled" {
  expect is_allowed("ada", :artist, db => db.ads.put(1, assembled_by("ada")))
  expect not is_allowed("mia", :marketer, db => db.ads.put(1, assembled_by("mia")))

  var done = sample_state()
  done.ads.put(1, assembled_by("ada"))
  expect not is_allowed_from(done, "mia", :marketer, db => db.ads.put(1, Ad { recipe: in_english }))
}

test "an ad is assembled once, when it lacks nothing" {
  var lacking = sample_state()
  _ = lacking.pieces.update(each("intro", "play", "end"), piece => { piece.progress = Progress {} })
  expect not is_allowed_from(lacking, "ada", :artist, db => db.ads.put(1, assembled_by("ada")))

  var done = sample_state()
  done.ads.put(1, assembled_by("ada"))
  expect not is_allowed_from(done, "art", :artist, db => db.ads.put(1, assembled_by("art")))
}
