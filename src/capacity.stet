// The limits on open ads, without which the list of ads and the ranking would outgrow a request.
// A change is made first and judged afterwards, since nothing is saved if it's refused.
import calls
import ./state { State, Viewer }

const max_open_orders_per_person = 10_000
const max_open_in_studio = 40_000

// Refuses an order that has raised either count above its limit.
pub fn check_order_fits(before: State, after: State, marketer: Viewer) {
  claim succeeds == order_fits(before, after, marketer.id)

  own_room =
    room_if_over(before, after, max_open_orders_per_person, db => db.count_open_orders(marketer))
  studio_room = room_if_over(before, after, max_open_in_studio, db => db.count_open(marketer))

  // If it's over both, they're told of the one that leaves less room.
  if own_room is some(room) and room <= (studio_room else room) {
    limit = max_open_orders_per_person.with_commas()
    fail calls.invalid("One person can have at most {limit} orders for open ads. {fitting(room)}")
  }

  if studio_room is some(room) {
    limit = max_open_in_studio.with_commas()
    fail calls.invalid("The studio can have at most {limit} open ads. {fitting(room)}")
  }
}

// Refuses a change that has raised the studio's count above its limit. `change` begins the message.
pub fn check_studio_fits(before: State, after: State, viewer: Viewer, change: Str) {
  claim succeeds == after.fits_studio_limit(before)

  if room_if_over(before, after, max_open_in_studio, db => db.count_open(viewer)) is none { return }
  (count, limit) = (after.count_open(viewer).with_commas(), max_open_in_studio.with_commas())
  fail calls.invalid(
    "{change} would make {count} open ads, and the studio can have at most {limit}."
  )
}

// Neither count has been raised above its limit.
pub spec fn order_fits(before: State, after: State, user_id: Str) -> Bool {
  after.open_order_count(user_id) <= max(10_000, before.open_order_count(user_id))
    and after.fits_studio_limit(before)
}

fn fitting(room: Int) -> Text {
  if room == 0 { "No more ads fit." } else { "{room.with_noun("more ad fits", "more ads fit")}." }
}

// If the change has raised the count above the limit, this is how many more ads would have fitted.
fn room_if_over(
  before: State,
  after: State,
  limit: Size,
  count_in: pure fn(State) -> Size,
) -> Int? {
  spec was = count_in(before)
  claim result == if count_in(after) > max(limit, was) { max(0, limit - was) } else { none }

  count = count_in(after)
  if count <= limit { return none }
  earlier = count_in(before)
  if count <= earlier { none } else { max(0, limit - earlier) }
}
