// Marketers' orders. Each is one person's request for one ad, which others may have ordered too.
part orders_claims

import calls { Edit, Seen }
import time
import server/backend { Now, User }
import ../share/kinds { Kind }
import ../share/limits { max_ads_at_once }
import ./capacity { check_order_fits, order_fits }
import ./recipe { Choice, Recipe }
import ./roles
import ./state {
  as_marketer, as_viewer, Campaign, count_shows_openings, earliest, Order, State, Viewer,
}

pub data Terms { campaign: Campaign = "", due: time.Date? = none }

pub fn Terms.of_order(order: Order) -> Terms { Terms { campaign: order.campaign, due: order.due } }

// The caller's order for the ad that has this number.
pub data OwnOrder { number: Int, terms: Terms }

// `repeated` counts the ads that this marketer had ordered already. `brought_forward` counts those
// of them whose order now has an earlier date, or its first.
pub data Receipt { placed: Int = 0, repeated: Int = 0, brought_forward: Int = 0 }

export mutation place(
  user: User,
  now: Now,
  edit db: State,
  choice: Choice,
  terms: Terms,
) -> Receipt {
  spec order = Order { campaign: terms.campaign, due: terms.due, at: now }

  spec is_sound = roles.with_rank(user.role).may(:order)
    and not (old db).is_set_aside(user.id)
    and 1 <= choice.size() <= 500
    and all_are_on_offer(old db, choice)
    and (terms.due is none or terms.due is some(day) and day >= time.date(now - 12h))

  // They get every ad that they chose, and no other. No other order, and no earlier ad, is touched.
  claim if succeeds or is_sound {
    every recipe: Recipe {
      if choice.includes(recipe) { has_ordered(old db, db, user.id, recipe, order) }
    }
  }

  // Whatever was ordered before, none of those ads is due later than the day that they asked for.
  claim if succeeds and terms.due is some(day) {
    every recipe: Recipe {
      if choice.includes(recipe) { is_due_by(db, recipe, day) }
    }
  }

  claim if succeeds or is_sound { orders_only(old db, db, user.id, choice, order) }

  claim if succeeds or is_sound { keeps_every_ad(old db, db) and db.has_same_lists(old db) }
  claim db.sets_same_aside(old db)
  claim if succeeds { db.order_count() == (old db).order_count() + result.placed }

  // Nothing that's retired is ordered. A sound order is refused just if the rows that it would save
  // raise a count above its limit.
  claim if succeeds { all_are_on_offer(old db, choice) }
  claim if succeeds or is_sound { succeeds == order_fits(old db, db, user.id) }

  marketer = as_marketer(user)

  // Disabling should have kept them out, but no order may be accepted and then count for nothing.
  if db.has_set_aside(marketer, user.id) {
    fail calls.forbidden("Your orders are set aside. An admin can bring them back.")
  }

  recipes = recipes_of(choice)
  prove if choice.size() > 0 {
    recipes.has(Recipe {
      opening: choice.openings[0],
      scene: choice.scenes[0],
      closing: choice.closings[0],
      language: choice.languages[0],
    })
  }

  if recipes.is_empty() {
    fail calls.invalid("Choose an opening, a gameplay scene, a closing card and a language.")
  }

  check_not_past(terms.due, now)
  original = copy db
  var receipt = Receipt {}
  for done, recipe in recipes {
    invariant every i in 0..done {
      has_ordered(old db, db, user.id, recipes[i], order) and is_on_offer(old db, recipes[i])
    }

    invariant orders_only(old db, db, user.id, choice, order)
    invariant db.order_count() == (old db).order_count() + receipt.placed

    check_can_order(db, marketer, recipe)
    number = db.find_or_add_ad(marketer, recipe)
    if db.own_order(marketer, number) is some(saved) {
      renewed = ordered_again(saved, terms)
      receipt.repeated += 1
      if renewed.due != saved.due { receipt.brought_forward += 1 }
      if renewed != saved { db.put_order(marketer, number, renewed) }
    } else {
      db.put_order(marketer, number, Order { campaign: terms.campaign, due: terms.due, at: now })
      receipt.placed += 1
    }
  }

  check_order_fits(original, db, marketer)
  proof count_shows_openings(original, db, none)
  proof count_shows_openings(original, db, user.id)
  receipt
}

fn ordered_again(saved: Order, terms: Terms) -> Order {
  var order = copy saved
  if saved.campaign.is_blank() { order.campaign = terms.campaign }
  if terms.due is some(day) { order.due = min(saved.due else day, day) }
  order
}

// Someone who is no longer a marketer can still change and cancel what they ordered.
export mutation change(
  user: User,
  now: Now,
  edit db: State,
  number: Int,
  terms: Edit<Terms>,
) -> Terms {
  // The new terms are saved on that one order, and nothing else changes.
  claim if succeeds {
    (old db).saved_order(number, user.id) is some(was)
      and result == terms.over(Terms { campaign: was.campaign, due: was.due })
      and db.saved_order(number, user.id)
        == Order { campaign: result.campaign, due: result.due, at: was.at }
  }

  claim every other: Int {
    every owner: Text {
      (other, owner) == (number, user.id)
        or db.saved_order(other, owner) == (old db).saved_order(other, owner)
    }
  }

  claim db.has_same_lists(old db) and db.has_same_ads(old db) and db.sets_same_aside(old db)

  viewer = as_viewer(user)
  saved = db.own_order(viewer, number) else fail calls.not_found("You have no order for that ad.")
  Terms { campaign, due } = terms.over(Terms.of_order(saved))
  if due != saved.due { check_not_past(due, now) }
  db.put_order(viewer, number, Order { ..saved, campaign, due })
  Terms { campaign, due }
}

// An order that's already gone is skipped.
export mutation cancel(user: User, edit db: State, seen: Seen<List<OwnOrder>>) {
  // Just the caller's orders for these ads are removed, and nothing else changes.
  claim if succeeds {
    every number: Int {
      every owner: Text {
        is_canceled = owner == user.id and seen.value.any(shown => shown.number == number)
        db.saved_order(number, owner)
          == if is_canceled { none } else { (old db).saved_order(number, owner) }
      }
    }
  }

  claim db.has_same_lists(old db) and db.has_same_ads(old db) and db.sets_same_aside(old db)

  // It isn't refused if their screen was up to date.
  claim if roles.with_rank(user.role) != :newcomer and every shown in seen.value {
    if (old db).saved_order(shown.number, user.id) is some(order) {
      shown.terms == Terms { campaign: order.campaign, due: order.due }
    }
  } {
    succeeds
  }

  viewer = as_viewer(user)
  seen.check_unchanged(seen.value.map(shown => {
    saved = db.own_order(viewer, shown.number) else return copy shown
    OwnOrder { number: shown.number, terms: Terms.of_order(saved) }
  }))

  for shown in seen.value { db.remove_order(viewer, shown.number) }
}

pub fn recipes_of(choice: Choice) -> List<Recipe> {
  choice.recipes(max_ads_at_once) else fail calls.invalid(
    "That's more than {max_ads_at_once} ads. Order them in smaller batches."
  )
}

pub fn check_can_order(db: State, marketer: Viewer, recipe: Recipe) {
  claim succeeds == is_on_offer(db, recipe)

  check_piece(db, marketer, recipe.opening, :opening)
  check_piece(db, marketer, recipe.scene, :scene)
  check_piece(db, marketer, recipe.closing, :closing)
  language = db.language(marketer, recipe.language)
  if language.is_retired { fail has_been_retired(language.name) }
}

fn check_piece(db: State, marketer: Viewer, id: Str, kind: Kind) {
  piece = db.piece(marketer, id)
  if piece.kind != kind {
    fail calls.invalid("{piece.name} isn't one of the {kind.plural.lower_ascii()}.")
  }

  if piece.is_retired { fail has_been_retired(piece.name) }
}

fn has_been_retired(name: Str) -> calls.CallError {
  calls.invalid("{name} has been retired, so it can't be ordered.")
}

// The server doesn't know the marketer's time zone, so a day has passed once it has everywhere.
fn check_not_past(due: time.Date?, now: Moment) {
  if due is some(day) and day < time.date(now - 12h) {
    fail calls.invalid("That day has already passed.", field: "due")
  }
}
