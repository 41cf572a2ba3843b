import calls { Edit, Seen }
import server/access_test { Customer }
import server/request_search
import server/scenarios { TestClient, anonymous }
import server/two_worlds
import ./account { joined, signed_in }
import ./main { play }
import ./people { disable_and_set_aside, id_of, invited }
import ./readiness { Video }
import ./recipe { Choice }
import ./languages
import ./pieces
import ./orders { OwnOrders }
import ./assembly
import ./ads
import ./campaign_changes
import ./campaigns
import ./queue
import ./order_form
import ./swaps
import ./support/requests { canceling_orders, changing, due_on, terms_of }
import ./support/studio { open_studio }

// This finds each export by itself, and fails if a role can use one that isn't listed for it below.
// Everyone in the studio works on the same rows, so all the routes are shared.
test "each route refuses the roles that may not use it" with scenarios {
  set_time_limit(5m)
  access_test.run(play, set_up_users, [:shared("/*")])
}

// This plays a scene twice, changing only a secret, and fails if any route then sends an outsider
// something different.
test "only an admin can tell what someone's email address is" with scenarios {
  set_time_limit(5m)
  two_worlds.run(play, worlds => {
    (admin, studio) = (signed_in("admin"), open_studio())
    studio.order(studio.mia, "Dragon Boss Install English")
    _ = worlds.secretly_either(
      owner: admin,
      outsiders: [copy studio.ada, copy studio.mia, anonymous()],
      () => admin.post_call(Server.people.invite("Ann", "ann@example.com", :marketer)),
      () => admin.post_call(Server.people.invite("Ann", "amy@example.com", :marketer)),
    )

    studio.order(studio.mia, "Dragon Boss Install German")
    studio.ada.send(Server.assembly.mark([1]))
    at = studio.ada.send(Server.ads.sheet(1)).ad.assembled_at else panic("it was just marked")
    _ = studio.ada.send(Server.assembly.set_location(1, at, Edit.of("", "S:/ads")))
    studio.mia.send(canceling_orders(studio.mia, [2]))
  })
}

test "a newcomer can't tell what the studio is working on" with scenarios {
  set_time_limit(5m)
  two_worlds.run(play, worlds => {
    (studio, newcomer) = (open_studio(), joined("nia"))
    _ = worlds.secretly(owner: studio.mia, outsiders: [newcomer, anonymous()], () => {
      _ = studio.ada.send(Server.pieces.add(:scene, pieces.Details { name: "Secret level" }))
      _ = studio.ada.send(Server.languages.add("Korean"))
      studio.tick("Rescue German")
      studio.ada.send(Server.queue.start(studio.video("Dragon German")))
      studio.ada.send(Server.pieces.set_retired(studio.id("Bonus"), true))
      studio.order(studio.max, "Dragon Boss Install English", due_on("2027-06-01"))
      studio.ada.send(Server.assembly.mark([1]))
      studio.mia.post_call(studio.ordering("Dragon Boss Install German"))
    })

    guess: List<OwnOrders> = [OwnOrders { number: 1, orders: [] }]
    expect newcomer.send(Server.orders.cancel(Seen.of(guess), none)) fails e
      and e.kind is :forbidden
  })
}

// A request that breaks a rule gets a 500, where it should have been told what was wrong.
test "no request breaks a rule or panics" (seed: request_search.Seed) with scenarios {
  set_time_limit(10m)
  request_search.run(play, seed, set_up_users)
}

// Each role is refused everything but these, so a route that's added later is refused too.
const for_anyone = "/_calls/account/* /_calls/reset/* /_calls/session /_calls/sign_out"
const for_viewers = "{for_anyone} /_calls/ads/* /_calls/campaigns/* /_calls/campaign_changes/* /_calls/orders/change /_calls/orders/cancel /_calls/languages/list /_calls/pieces/list /_calls/queue/list /_calls/queue/next_step"
const for_marketers = "{for_viewers} /_calls/order_form/* /_calls/orders/* /_calls/swaps/*"

const for_artists =
  "{for_viewers} /_calls/assembly/* /_calls/languages/* /_calls/pieces/* /_calls/queue/*"

// This is called twice, on one server.
fn set_up_users(name: Str) -> Customer {
  (newcomer, signed_out, admin) = (joined(name), joined("old-{name}"), signed_in("admin"))
  expect signed_out.post("/_calls/sign_out", "").status() == 204
  (artist, _) = invited("artist-{name}", :artist)
  (marketer, _) = invited("marketer-{name}", :marketer)
  (leaver, leaver_id) = invited("left-{name}", :admin)
  disable_and_set_aside(admin, leaver_id)
  admin.send(Server.people.bring_back(leaver_id))
  admin.send(Server.people.invite("Unwanted", "unwanted-{name}@example.com", :artist))
  admin.send(Server.people.withdraw(id_of(admin, "unwanted-{name}")))
  choice = add_parts(artist, name)
  _ = marketer.send(Server.orders.place(choice, due_on("2027-06-01")))
  _ = marketer.send(Server.order_form.preview(choice))
  ready = marketer.send(Server.ads.board(:ready, true)).ads.map(ad => ad.number)
  artist.send(Server.assembly.mark([ready[0], ready[1]]))
  at = artist.send(Server.ads.sheet(ready[1])).ad.assembled_at else panic("it was just marked")
  _ = artist.send(Server.assembly.set_location(ready[1], at, Edit.of("", "S:/ads")))
  _ = marketer.send(changing(marketer, ready[0], due_on("2027-06-01"), due_on("2027-07-01")))
  spoken = artist.send(Server.pieces.add(:opening, pieces.Details { name: "Spoken {name}" }))
  change_a_campaign(marketer, choice, spoken, name)
  video = Video { piece_id: spoken, version: :in_language(choice.languages[0]) }
  artist.send(Server.pieces.set_made(video, true))
  artist.send(Server.pieces.undo_tick(video))
  for is_made in [true, false, true] { artist.send(Server.pieces.set_made(video, is_made)) }
  Customer {
    people: [copy artist, copy marketer],
    staff: [admin],
    staff_only: ["/_calls/people/*"],
    refused: [
      (signed_out, "/_calls/account/me"),
      (leaver, "/_calls/* except {for_anyone}"),
      (newcomer, "/_calls/* except {for_anyone}"),
      (marketer, "/_calls/* except {for_marketers}"),
      (artist, "/_calls/* except {for_artists}"),
    ],
  }
}

fn change_a_campaign(marketer: TestClient, choice: Choice, other_opening: Text, name: Str) {
  _ = marketer.send(Server.orders.place(choice, terms_of("Spring {name}", "2027-04-01")))
  spring = marketer.send(Server.campaigns.list(true, false))[0]
  fourth = marketer.send(Server.campaigns.ads(spring.owner_id, spring.id))[3].number
  marketer.send(canceling_orders(marketer, [fourth]))
  sheet = Server.campaigns.sheet(spring.owner_id, spring.id)
  marketer.send(Server.campaign_changes.move(Seen.of(marketer.send(sheet).edition), none))
  marketer.send(
    Server.campaign_changes.rename(Seen.of(marketer.send(sheet).edition), "Summer {name}")
  )
  _ = marketer.send(Server.swaps.candidates(spring.id))
  _ = marketer.send(Server.swaps.merging_ads(spring.id, choice.openings[0], other_opening))
  seen = Seen.of(marketer.send(sheet).edition)
  _ = marketer.send(Server.swaps.swap(seen, choice.openings[0], other_opening))
  leaving = marketer.send(Server.campaign_changes.leaving_ads(spring.id))
  marketer.send(Server.campaign_changes.cancel(Seen.of(marketer.send(sheet).edition), leaving))
}

// Adds four languages and one wordless piece of each kind.
fn add_parts(artist: TestClient, name: Str) -> Choice {
  details = pieces.Details { name: "Piece {name}", is_wordless: true }
  Choice {
    openings: [artist.send(Server.pieces.add(:opening, details))],
    scenes: [artist.send(Server.pieces.add(:scene, details))],
    closings: [artist.send(Server.pieces.add(:closing, details))],
    languages: List.filled_by(4, i => artist.send(Server.languages.add("Language {i} {name}"))),
  }
}
