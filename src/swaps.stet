// Swapping one piece for another in a campaign's open ads. What an ad is made of never changes, so
// the campaign's orders go to other ads. Only those who may order ads can do that.
part swaps_claims

import calls { Seen }
import server/backend { User }
import ../share/kinds { Kind }
import ./campaign_changes { check_may_change, Edition, may_change }
import ./capacity { check_studio_fits }
import ./recipe { Recipe }
import ./roles
import ./state {
  as_marketer, CampaignKey, count_after_carrying_over, counts_ads, keeps_own_limit, Order, State,
  Viewer,
}

// A piece, as the form needs it. `is_in_use` says that one of the campaign's open ads has it.
pub data Candidate { key id: Text, kind: Kind, name: Text, is_in_use: Bool, is_retired: Bool }

// Every piece, for this campaign of the caller's.
export query candidates(user: User, db: State, campaign_id: Text) -> List<Candidate> {
  spec asked = CampaignKey { owner: user.id, id: campaign_id }
  claim if succeeds {
    every piece in result {
      piece.is_in_use == any number: Int { is_open_with(db, asked, number, piece.id) }
    }
  }

  owner = as_marketer(user)
  key = CampaignKey { owner: owner.id, id: campaign_id }
  db.check_campaign_is_shown(owner, key)
  var in_use = Set<Text>()
  numbers = open_ads_in(db, owner, key)
  for done, number in numbers {
    invariant every id: Text {
      in_use.has(id) == any i in 0..done { is_open_with(db, key, numbers[i], id) }
    }

    recipe = recipe_of(db, owner, number)
    in_use.add(recipe.opening)
    in_use.add(recipe.scene)
    in_use.add(recipe.closing)
  }

  db.all_pieces(owner).map((id, piece) => Candidate {
    id,
    kind: piece.kind,
    name: piece.name,
    is_in_use: in_use.has(id),
    is_retired: piece.is_retired,
  })
}

// How many ads this swap would make one with an ad that the caller's campaign has, open or
// assembled.
export query merging_ads(
  user: User,
  db: State,
  campaign_id: Text,
  old_id: Text,
  new_id: Text,
) -> Int {
  owner = as_marketer(user)
  key = CampaignKey { owner: owner.id, id: campaign_id }
  db.check_campaign_is_shown(owner, key)
  check_can_replace(db, owner, old_id, new_id)
  open_ads_with(db, owner, key, old_id).count(number => {
    (target, _) =
      db.find_ad(owner, recipe_of(db, owner, number).replacing(old_id, new_id)) else return false
    db.order_in(owner, key, target) is not none
  })
}

// `merging` is how many ads they agreed would become one with another. Returns how many of the
// campaign's open ads had the old piece.
export mutation swap(
  user: User,
  edit db: State,
  seen: Seen<Edition>,
  old_id: Text,
  new_id: Text,
  merging: Int = 0,
) -> Int {
  spec campaign = seen.value.key()
  spec is_sound = roles.with_rank(user.role).may(:order)
    and may_change(old db, user, seen.value)
    and can_replace(old db, old_id, new_id)
    and any number: Int { is_open_with(old db, campaign, number, old_id) }

  // A sound swap is refused just if the rows that it would save merge another number of ads than
  // its owner agreed to, or raise the studio's count above its limit. Any other is always refused.
  claim succeeds
    == (is_sound
      and (old db).ad_count(campaign) - db.ad_count(campaign) == merging
      and db.fits_studio_limit(old db))

  // None of the campaign's open ads has the old piece, and each that had it has been carried over.
  claim if succeeds {
    every number: Int { not is_open_with(db, campaign, number, old_id) }
  }

  claim if succeeds {
    every number: Int {
      if is_open_with(old db, campaign, number, old_id) {
        is_carried_over(old db, db, campaign, number, old_id, new_id)
      }
    }
  }

  // Nothing else is ordered, canceled or given another date.
  claim if succeeds {
    every number: Int {
      is_open_with(old db, campaign, number, old_id)
        or is_kept_or_taken_over(old db, db, campaign, number, old_id, new_id)
    }
  }

  claim changes_only_orders_of(old db, db, campaign)
  claim if succeeds { result == count_open_with(old db, campaign, old_id) }

  // These are for the rules about every mutation.
  claim if (old db).has_no_twin_ads() { db.has_no_twin_ads() }
  claim if succeeds and (old db).has_an_ad_for_each_order() {
    every user_id: Text { keeps_own_limit(old db, db, user_id) }
  }

  owner = as_marketer(user)
  key = check_may_change(db, owner, seen)
  old_piece = db.piece_or_refuse(owner, old_id)
  numbers = open_ads_with(db, owner, key, old_id)
  if numbers.is_empty() {
    fail calls.invalid("None of this campaign's open ads has {old_piece.name}.")
  }

  check_can_replace(db, owner, old_id, new_id)
  original = copy db
  swap_in_each(edit db, owner, key, numbers, old_id, new_id)
  if original.count_ads_in(owner, key) - db.count_ads_in(owner, key) != merging {
    fail calls.invalid(
      "The number of ads that would merge has changed, so nothing was swapped. Try again."
    )
  }

  // Other campaigns may keep the old ads open.
  check_studio_fits(original, db, owner, "This swap")
  numbers.size
}

fn open_ads_in(db: State, viewer: Viewer, key: CampaignKey) -> List<Int> {
  proved require not db.is_set_aside(key.owner)
  claim every number: Int {
    result.has(number) == db.is_open_order(number, key.owner, key.id)
  }

  claim result.all_distinct(it => it)

  db.ads_in(viewer, key).filter(number => db.is_unassembled(viewer, number))
}

fn open_ads_with(db: State, viewer: Viewer, key: CampaignKey, piece_id: Str) -> List<Int> {
  proved require not db.is_set_aside(key.owner)
  claim every number: Int {
    result.has(number) == is_open_with(db, key, number, piece_id)
  }

  claim result.all_distinct(it => it)
  claim result.size == count_open_with(db, key, piece_id)

  numbers = open_ads_in(db, viewer, key).filter(it => recipe_of(db, viewer, it).has_piece(piece_id))
  proof counts_ads(db, numbers, it => is_open_with(db, key, it, piece_id))
  numbers
}

fn recipe_of(db: State, viewer: Viewer, number: Int) -> Recipe {
  claim result == db.saved_ad(number)?.recipe

  db.ad_or_panic(viewer, number).recipe
}

// These name no field, since a list drops its message when the option that was chosen leaves it.
fn check_can_replace(db: State, viewer: Viewer, old_id: Str, new_id: Str) {
  claim succeeds == can_replace(db, old_id, new_id)

  (kind, piece) = (db.piece_or_refuse(viewer, old_id).kind, db.piece_or_refuse(viewer, new_id))
  if new_id == old_id {
    fail calls.invalid("{piece.name} can't be swapped for itself.")
  }

  if piece.kind != kind {
    fail calls.invalid("{piece.name} isn't one of the {kind.plural.lower_ascii()}.")
  }

  if piece.is_retired {
    fail calls.invalid("{piece.name} has been retired, so it can't be swapped in.")
  }
}

fn swap_in_each(
  edit db: State,
  owner: Viewer,
  key: CampaignKey,
  numbers: [Int],
  old_id: Str,
  new_id: Str,
) {
  proved require key.owner == owner.id and new_id != old_id and numbers.all_distinct(it => it)
  proved require every n: Int { numbers.has(n) == is_open_with(db, key, n, old_id) }
  claim changes_only_orders_of(old db, db, key) and stays_valid(old db, db, key.owner)
  claim every n: Int { not is_open_with(db, key, n, old_id) }
  claim every n in numbers { is_carried_over(old db, db, key, n, old_id, new_id) }
  claim every n: Int {
    numbers.has(n) or is_kept_or_taken_over(old db, db, key, n, old_id, new_id)
  }

  for done, source in numbers {
    invariant changes_only_orders_of(old db, db, key) and stays_valid(old db, db, key.owner)
    invariant every n: Int {
      is_open_with(db, key, n, old_id) == (numbers.has(n) and not numbers[..done].has(n))
    }

    invariant every i in 0..done { is_carried_over(old db, db, key, numbers[i], old_id, new_id) }
    invariant every n: Int {
      numbers[..done].has(n) or is_kept_or_taken_over(old db, db, key, n, old_id, new_id)
    }

    spec earlier = db
    target = swap_in(edit db, owner, key, source, old_id, new_id)
    proof swaps_one_more(old db, earlier, db, key, source, target, old_id, new_id)
  }
}

// Returns the number of the ad that takes this one's place.
fn swap_in(
  edit db: State,
  owner: Viewer,
  key: CampaignKey,
  source: Int,
  old_id: Str,
  new_id: Str,
) -> Int {
  proved require key.owner == owner.id
    and new_id != old_id
    and is_open_with(db, key, source, old_id)
  claim changes_only_orders_of(old db, db, key) and stays_valid(old db, db, key.owner)
  claim is_swap_of(db, source, result, old_id, new_id)
    and moves_order(old db, db, key, source, result)

  target = ad_for(edit db, owner, recipe_of(db, owner, source).replacing(old_id, new_id))
  carry_over(edit db, owner, key, source, target)
  proof count_after_carrying_over(old db, db, key, source, target)
  target
}

fn ad_for(edit db: State, viewer: Viewer, recipe: Recipe) -> Int {
  claim db.saved_ad(result)?.recipe == recipe and db.differs_only_in_ad(old db, result)
  claim db.only_adds_ads(old db) and if (old db).has_no_twin_ads() { db.has_no_twin_ads() }

  if not db.has_parts_of(recipe) { panic("an ad has one piece of each kind, and a language") }
  db.find_or_add_ad(viewer, recipe)
}

// Gives the campaign's order for one ad to another. If it has that ad already and it's assembled,
// that's done, and keeps its own date.
fn carry_over(edit db: State, owner: Viewer, key: CampaignKey, source: Int, target: Int) {
  proved require key.owner == owner.id and source != target
  proved require db.saved_ad(source) is not none and db.saved_ad(target) is not none
  claim db.has_same_ads(old db) and changes_only_orders_of(old db, db, key)
  claim moves_order(old db, db, key, source, target)

  order = db.own_orders(owner, source).get(key.id) else panic("the campaign has this ad")
  db.remove_order(owner, source, key.id)
  has_it_assembled =
    not db.is_unassembled(owner, target) and db.own_orders(owner, target).has(key.id)
  if not has_it_assembled { _ = db.add_order(owner, target, key.id, order.due, order.at) }
}
