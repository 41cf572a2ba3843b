// Marketers' orders. Each asks for one ad for one campaign, and other campaigns may have it too.
part orders_claims

import calls { Edit, Seen }
import time
import server/backend { Now, Tx, User }
import ../share/kinds { Kind }
import ../share/limits { max_ads_at_once }
import ./capacity { check_order_fits, order_fits }
import ./recipe { Choice, Recipe }
import ./roles
import ./state {
  as_marketer, as_viewer, CampaignKey, earliest, keeps_own_limit, keeps_studio_limit, Order,
  Outcome, State, Viewer,
}

pub type CampaignName = state.CampaignName

pub data Terms { campaign: CampaignName = "", due: time.Date? = none }

pub data OwnOrder { campaign_id: Text, due: time.Date?, since: Int }

// A cancel sends back what was shown, and compares it with what's saved, so both are made here.
pub fn OwnOrder.new(campaign_id: Str, saved: Order) -> OwnOrder {
  OwnOrder { campaign_id, due: saved.due, since: saved.since }
}

// All of the caller's orders for the ad that has this number.
pub data OwnOrders { number: Int, orders: List<OwnOrder> }

// `repeated` counts the ads that this campaign had already. `brought_forward` counts those
// of them whose order now has an earlier date, or its first.
pub data Receipt { placed: Int = 0, repeated: Int = 0, brought_forward: Int = 0 }

fn Receipt.count(edit self, outcome: Outcome) {
  if outcome is :added { @placed += 1 } else { @repeated += 1 }
  if outcome is :brought_forward { @brought_forward += 1 }
}

export mutation place(
  user: User,
  now: Now,
  edit db: State,
  edit tx: Tx,
  choice: Choice,
  terms: Terms,
) -> Receipt {
  spec is_sound = roles.with_rank(user.role).may(:order)
    and not (old db).is_set_aside(user.id)
    and 1 <= choice.size() <= 500
    and all_are_on_offer(old db, choice)
    and (terms.due is none or terms.due is some(day) and day >= time.date(now - 12h))

  // Their campaign of that name gets every ad that they chose, and no other. No other order, no
  // campaign's name and no earlier ad is touched.
  claim if succeeds or is_sound {
    any campaign: CampaignKey {
      asked = Order { due: terms.due, at: now, since: revision_of(db, campaign) }
      db.is_found_or_added(old db, campaign, user.id, terms.campaign)
        and orders_only(old db, db, campaign, it => choice.includes(it), asked)
        and every recipe: Recipe {
          if choice.includes(recipe) { has_ordered(old db, db, campaign, recipe, asked) }
        }
    }
  }

  claim keeps_every_campaign(old db, db)

  // Whatever was ordered before, none of those ads is due later than the day that they asked for.
  claim if succeeds and terms.due is some(day) {
    every recipe: Recipe {
      if choice.includes(recipe) { is_due_by(db, recipe, day) }
    }
  }

  claim if succeeds or is_sound { keeps_every_ad(old db, db) and db.has_same_lists(old db) }
  claim db.sets_same_aside(old db)
  claim if succeeds { db.order_count() == (old db).order_count() + result.placed }

  // Nothing that's retired is ordered. A sound order is refused just if the rows that it would save
  // raise a count above its limit.
  claim if succeeds { all_are_on_offer(old db, choice) }
  claim if succeeds or is_sound { succeeds == order_fits(old db, db, user.id) }

  // These are for the rules about every mutation.
  claim if (old db).has_no_twin_ads() { db.has_no_twin_ads() }
  claim if succeeds { keeps_studio_limit(old db, db) }
  claim if succeeds and (old db).has_an_ad_for_each_order() {
    every user_id: Text { keeps_own_limit(old db, db, user_id) }
  }

  marketer = as_marketer(user)
  check_orders_will_count(db, marketer)
  recipes = at_least_one_recipe_of(choice)
  check_not_past(terms.due, now)
  original = copy db
  campaign = db.find_or_add_campaign(marketer, terms.campaign, tx.new_id())
  receipt = order_each(edit db, marketer, campaign, recipes, terms.due, now)
  check_order_fits(original, db, marketer)
  receipt
}

// Disabling should have kept them out, but no order may be accepted and then count for nothing.
fn check_orders_will_count(db: State, marketer: Viewer) {
  if db.has_set_aside(marketer, marketer.id) {
    fail calls.forbidden("Your orders are set aside. An admin can bring them back.")
  }
}

fn at_least_one_recipe_of(choice: Choice) -> List<Recipe> {
  claim if 1 <= choice.size() <= 500 { succeeds }
  claim if succeeds {
    every recipe: Recipe { result.has(recipe) == choice.includes(recipe) }
  }

  recipes = recipes_of(choice)
  prove if choice.size() > 0 {
    recipes.has(Recipe {
      opening: choice.openings[0],
      scene: choice.scenes[0],
      closing: choice.closings[0],
      language: choice.languages[0],
    })
  }

  if recipes.is_empty() {
    fail calls.invalid("Choose an opening, a gameplay scene, a closing card and a language.")
  }

  recipes
}

fn order_each(
  edit db: State,
  marketer: Viewer,
  campaign: CampaignKey,
  recipes: [Recipe],
  due: time.Date?,
  now: Moment,
) -> Receipt {
  spec asked = Order { due, at: now, since: revision_of(old db, campaign) }
  proved require campaign.owner == marketer.id
  claim succeeds == every recipe in recipes { is_on_offer(old db, recipe) }
  claim if succeeds {
    every recipe in recipes { has_ordered(old db, db, campaign, recipe, asked) }
  }

  claim if succeeds { db.order_count() == (old db).order_count() + result.placed }
  claim orders_only(old db, db, campaign, it => recipes.has(it), asked)
  claim only_adds_to(old db, db, campaign)

  var receipt = Receipt {}
  for done, recipe in recipes {
    invariant every i in 0..done {
      has_ordered(old db, db, campaign, recipes[i], asked) and is_on_offer(old db, recipes[i])
    }

    invariant db.order_count() == (old db).order_count() + receipt.placed
    invariant orders_only(old db, db, campaign, it => recipes.has(it), asked)
    invariant only_adds_to(old db, db, campaign)

    check_can_order(db, marketer, recipe)
    number = db.find_or_add_ad(marketer, recipe)
    receipt.count(db.add_order(marketer, number, campaign.id, due, now))
  }

  receipt
}

// Someone who is no longer a marketer can still change and cancel what they ordered.
export mutation change(
  user: User,
  now: Now,
  edit db: State,
  edit tx: Tx,
  number: Int,
  campaign_id: Text,
  terms: Edit<Terms>,
) -> Terms {
  spec source = CampaignKey { owner: user.id, id: campaign_id }

  // That one order takes the new date, and goes to their campaign of the new name. It doesn't take
  // another order's place, and nothing else changes.
  claim if succeeds {
    (old db).saved_order(number, source) is some(was)
      and (old db).saved_campaign(source) is some(campaign)
      and terms.over(Terms { campaign: campaign.name, due: was.due }) returns typed
      and result.due == typed.due
      and any target: CampaignKey {
        db.is_found_or_added(old db, target, user.id, typed.campaign)
          and db.saved_campaign(target)?.name == result.campaign
          and moves_only(old db, db, number, source, target, Order {
            due: typed.due,
            at: was.at,
            since: if target == source { was.since } else { revision_of(db, target) },
          })
      }
  }

  claim keeps_every_campaign(old db, db)
  claim db.has_same_lists(old db) and db.has_same_ads(old db) and db.sets_same_aside(old db)

  viewer = as_viewer(user)
  mine = db.own_orders(viewer, number)
  saved = mine.get(campaign_id) else fail calls.not_found("You have no order for that ad.")
  old_name = db.campaign_or_panic(viewer, CampaignKey { owner: viewer.id, id: campaign_id }).name
  Terms { campaign, due } = terms.over(Terms { campaign: old_name, due: saved.due })
  if due != saved.due { check_not_past(due, now) }
  target = db.find_or_add_campaign(viewer, campaign, tx.new_id())
  if target.id == campaign_id {
    db.set_due(viewer, number, campaign_id, due)
  } else if mine.has(target.id) {
    fail calls.invalid("That campaign already has this ad.", field: "campaign")
  } else {
    db.remove_order(viewer, number, campaign_id)
    _ = db.add_order(viewer, number, target.id, due, saved.at)
  }

  Terms { campaign: db.campaign_or_panic(viewer, target).name, due }
}

// Cancels the caller's orders for these ads in one campaign, or with none, in all of them.
export mutation cancel(
  user: User,
  edit db: State,
  seen: Seen<List<OwnOrders>>,
  campaign_id: Text?,
) {
  // Just those orders are removed, and nothing else changes.
  claim if succeeds {
    every number: Int {
      every campaign: CampaignKey {
        is_canceled = campaign.owner == user.id
          and (campaign_id is none or campaign_id == campaign.id)
          and seen.value.any(shown => shown.number == number)
        db.saved_order(number, campaign)
          == if is_canceled { none } else { (old db).saved_order(number, campaign) }
      }
    }
  }

  claim db.differs_only_in_orders(old db)

  // It's accepted just if each order that they chose is still there for it to remove, and their
  // screen knew of all their orders for these ads.
  claim succeeds
    == (roles.with_rank(user.role) != :newcomer and every shown in seen.value {
      has_chosen_orders(old db, user.id, shown, campaign_id)
        and shows_all_orders(old db, user.id, shown)
    })

  viewer = as_viewer(user)
  seen.check_unchanged(
    seen.value.filter(shown => shown.is_current(db, viewer, campaign_id)),
    message: "Your orders have changed since they were shown, so nothing was canceled. Try again.",
  )

  for done, shown in seen.value {
    invariant every number: Int {
      every campaign: CampaignKey {
        is_canceled = campaign.owner == user.id
          and (campaign_id is none or campaign_id == campaign.id)
          and seen.value[..done].any(it => it.number == number)
        db.saved_order(number, campaign)
          == if is_canceled { none } else { (old db).saved_order(number, campaign) }
      }
    }

    if campaign_id is some(id) {
      db.remove_order(viewer, shown.number, id)
    } else {
      db.remove_orders(viewer, shown.number)
    }
  }
}

// An order in a campaign that wasn't chosen may have gone.
fn OwnOrders.is_current(self, db: State, viewer: Viewer, campaign_id: Text?) -> Bool {
  claim result
    == (has_chosen_orders(db, viewer.id, self, campaign_id)
      and shows_all_orders(db, viewer.id, self))

  saved = db.own_orders(viewer, @number).map((id, order) => OwnOrder(id, order))
  if not saved.all(order => @orders.has(order)) { return false }
  id = campaign_id else return @orders.all(order => saved.has(order))
  saved.any(order => order.campaign_id == id)
}

pub fn recipes_of(choice: Choice) -> List<Recipe> {
  choice.recipes(max_ads_at_once) else fail calls.invalid(
    "That's more than {max_ads_at_once} ads. Order them in smaller batches."
  )
}

pub fn check_can_order(db: State, marketer: Viewer, recipe: Recipe) {
  claim succeeds == is_on_offer(db, recipe)

  check_piece(db, marketer, recipe.opening, :opening)
  check_piece(db, marketer, recipe.scene, :scene)
  check_piece(db, marketer, recipe.closing, :closing)
  language = db.language_or_refuse(marketer, recipe.language)
  if language.is_retired { fail has_been_retired(language.name) }
}

fn check_piece(db: State, marketer: Viewer, id: Str, kind: Kind) {
  piece = db.piece_or_refuse(marketer, id)
  if piece.kind != kind {
    fail calls.invalid("{piece.name} isn't one of the {kind.plural.lower_ascii()}.")
  }

  if piece.is_retired { fail has_been_retired(piece.name) }
}

fn has_been_retired(name: Str) -> calls.CallError {
  calls.invalid("{name} has been retired, so it can't be ordered.")
}

// The server doesn't know the marketer's time zone, so a day has passed once it has everywhere.
pub fn check_not_past(due: time.Date?, now: Moment) {
  if due is some(day) and day < time.date(now - 12h) {
    fail calls.invalid("That day has already passed.", field: "due")
  }
}
