// The server's routes.
import server/backend
import server/http
import ./account
import ./account_mail
import ./ads
import ./assembly
import ./campaign_changes
import ./campaigns
import ./languages
import ./order_form
import ./orders
import ./people
import ./pieces
import ./queue
import ./reset
import ./state { database }
import ./swaps

// To keep one user from filling the server, add `calls_per_tenant` (`stet doc OVERLOAD`).
pub fn config() -> http.Config {
  http.Config {
    logged_params: ["id"],  // The log shows each mutation's id, so it mustn't be a secret.

    // A full studio's ranking can have 120,000 videos, which with long names is past the default.
    memory: 512 << 20,
  }
}

// A file's add_routes serves its queries and mutations.
pub fn add(edit router: backend.Router) {
  account.add_routes(edit router)
  ads.add_routes(edit router)
  assembly.add_routes(edit router)
  campaign_changes.add_routes(edit router)
  campaigns.add_routes(edit router)
  languages.add_routes(edit router)
  order_form.add_routes(edit router)

  // A cancel lists all of the caller's orders for its ads, and this fits about 35,000.
  router.with(http.Options { max_body: 3_000_000 }, group => orders.add_routes(edit group))
  people.add_routes(edit router)
  pieces.add_routes(edit router)
  queue.add_routes(edit router)
  reset.add_routes(edit router)
  swaps.add_routes(edit router)
  backend.add_sign_out(edit router, database)
  router.background(() => account_mail.send_codes(database))
  router.background(() => account_mail.send_links(database))
}

// Says who sent each request.
pub fn identify(request: backend.Credentials) -> backend.Identity {
  backend.identify(request, database.members())
}
