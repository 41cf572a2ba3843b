import server/access_test { Customer }
import server/scenarios { anonymous }
import server/two_worlds
import ./account { joined, signed_in }
import ./main { play }
import ./people { invited }
import ./languages
import ./pieces

// This finds each export by itself, and fails if a role can use one that isn't listed for it below.
// Everyone in the studio works on the same rows, so all the routes are shared.
test "each route refuses the roles that may not use it" with scenarios {
  set_time_limit(5m)
  access_test.run(play, set_up_users, [:shared("/*")])
}

// This plays a scene twice, changing only a secret, and fails if any route then sends an outsider
// something different.
test "only an admin can tell what someone's email address is" with scenarios {
  set_time_limit(5m)
  two_worlds.run(play, worlds => {
    (admin, (bo, _)) = (signed_in("admin"), invited("bo", :artist))
    _ = worlds.secretly_either(
      owner: admin,
      outsiders: [bo, anonymous()],
      () => admin.post_call(Server.people.invite("Ann", "ann@example.com", :marketer)),
      () => admin.post_call(Server.people.invite("Ann", "amy@example.com", :marketer)),
    )
  })
}

// Each role is refused everything but these, so a route that's added later is refused too.
const for_anyone = "/_calls/account/* /_calls/reset/* /_calls/session /_calls/sign_out"
const for_viewers = "{for_anyone} /_calls/languages/list /_calls/pieces/list"
const for_marketers = for_viewers
const for_artists = "{for_viewers} /_calls/languages/* /_calls/pieces/*"

// This is called twice, on one server.
fn set_up_users(name: Str) -> Customer {
  (newcomer, signed_out, admin) = (joined(name), joined("old-{name}"), signed_in("admin"))
  expect signed_out.post("/_calls/sign_out", "").status() == 204
  (artist, _) = invited("artist-{name}", :artist)
  (marketer, _) = invited("marketer-{name}", :marketer)
  (leaver, leaver_id) = invited("left-{name}", :admin)
  admin.send(Server.people.set_disabled(leaver_id, true))
  _ = artist.send(Server.languages.add("Language {name}"))
  _ = artist.send(Server.pieces.add(:opening, pieces.Details { name: "Opening {name}" }))
  Customer {
    people: [copy artist, copy marketer],
    staff: [admin],
    staff_only: ["/_calls/people/*"],
    refused: [
      (signed_out, "/_calls/account/me"),
      (leaver, "/_calls/* except {for_anyone}"),
      (newcomer, "/_calls/* except {for_anyone}"),
      (marketer, "/_calls/* except {for_marketers}"),
      (artist, "/_calls/* except {for_artists}"),
    ],
  }
}
