// What the claims in swaps.stet mean, in terms of the saved rows. None of this runs.
part of swaps

// It's one of the campaign's open ads, and has that piece.
spec fn is_open_with(db: State, key: CampaignKey, number: Int, piece_id: Str) -> Bool {
  db.is_open_order(number, key.owner, key.id)
    and db.saved_ad(number)?.recipe is some(recipe)
    and (recipe.opening == piece_id or recipe.scene == piece_id or recipe.closing == piece_id)
}

// It's one of the campaign's assembled ads.
spec fn is_done(db: State, key: CampaignKey, number: Int) -> Bool {
  db.saved_order(number, key) is not none and db.saved_ad(number)?.assembly is not none
}

spec fn can_replace(db: State, old_id: Str, new_id: Str) -> Bool {
  new_id != old_id
    and db.saved_piece(new_id) is some(piece)
    and db.saved_piece(old_id)?.kind == piece.kind
    and not piece.is_retired
}

// `target` is `source` with the new piece for the old, and nothing else changed.
spec fn is_swap_of(db: State, source: Int, target: Int, old_id: Str, new_id: Str) -> Bool {
  db.saved_ad(source)?.recipe is some(was)
    and db.saved_ad(target)?.recipe is some(now)
    and now.language == was.language
    and now.opening == (if was.opening == old_id { new_id } else { was.opening })
    and now.scene == (if was.scene == old_id { new_id } else { was.scene })
    and now.closing == (if was.closing == old_id { new_id } else { was.closing })
}

// There's an order, and it's due no later than any that there `was`.
spec fn is_as_urgent(now: Order?, was: Order?) -> Bool {
  now is not none and if was?.due is some(day) { now?.due is some(due) and due <= day }
}

// The campaign has the ad that takes this one's place. It's needed as soon, unless it's assembled.
spec fn is_carried_over(
  before: State,
  after: State,
  key: CampaignKey,
  source: Int,
  old_id: Str,
  new_id: Str,
) -> Bool {
  any target: Int {
    is_swap_of(after, source, target, old_id, new_id)
      and (is_done(after, key, target)
        or is_as_urgent(after.saved_order(target, key), before.saved_order(source, key)))
  }
}

// This order is new or has been brought forward, and has the date of an ad that it stands in for.
spec fn takes_over(
  before: State,
  after: State,
  key: CampaignKey,
  target: Int,
  old_id: Str,
  new_id: Str,
) -> Bool {
  not is_done(before, key, target)
    and is_as_urgent(after.saved_order(target, key), before.saved_order(target, key))
    and any source: Int {
      is_open_with(before, key, source, old_id)
        and is_swap_of(after, source, target, old_id, new_id)
        and after.saved_order(target, key)?.due == before.saved_order(source, key)?.due
    }
}

spec fn is_kept_or_taken_over(
  before: State,
  after: State,
  key: CampaignKey,
  number: Int,
  old_id: Str,
  new_id: Str,
) -> Bool {
  after.saved_order(number, key) == before.saved_order(number, key)
    or takes_over(before, after, key, number, old_id, new_id)
}

// No ad, list, campaign's name or other campaign's order has changed, though ads may be added.
spec fn changes_only_orders_of(before: State, after: State, key: CampaignKey) -> Bool {
  after.has_same_lists(before)
    and after.has_same_campaigns(before)
    and after.sets_same_aside(before)
    and after.only_adds_ads(before)
    and after.only_changes_orders_of(before, key.owner)
    and every number: Int {
      every other: CampaignKey {
        other == key or after.saved_order(number, other) == before.saved_order(number, other)
      }
    }
}

spec fn count_open_with(db: State, key: CampaignKey, piece_id: Str) -> Int {
  db.saved_ads().count(((number, _)) => is_open_with(db, key, number, piece_id))
}

// ## For the proof

// What the rules about every mutation need.
spec fn stays_valid(before: State, after: State, user_id: Str) -> Bool {
  (if before.has_no_twin_ads() { after.has_no_twin_ads() })
    and if before.has_an_ad_for_each_order() {
      after.has_an_ad_for_each_order()
        and after.open_order_count(user_id) <= before.open_order_count(user_id)
    }
}

// The campaign's order for `source` has gone to `target`, and no other ad is new or has changed.
spec fn moves_order(
  before: State,
  after: State,
  key: CampaignKey,
  source: Int,
  target: Int,
) -> Bool {
  (moved, was, now) = (
    before.saved_order(source, key),
    before.saved_order(target, key),
    after.saved_order(target, key),
  )
  after.saved_order(source, key) is none
    and (if is_done(before, key, target) {
      now == was
    } else {
      is_as_urgent(now, was) and is_as_urgent(now, moved) and (now == was or now?.due == moved?.due)
    })
    and every n: Int {
      n == target
        or after.saved_ad(n) == before.saved_ad(n)
          and (n == source or after.saved_order(n, key) == before.saved_order(n, key))
    }
}

// Swapping one more ad keeps what's true of the others.
proof fn swaps_one_more(
  start: State,
  before: State,
  after: State,
  key: CampaignKey,
  source: Int,
  target: Int,
  old_id: Str,
  new_id: Str,
) {
  require changes_only_orders_of(start, before, key) and changes_only_orders_of(before, after, key)
  require new_id != old_id
    and is_open_with(start, key, source, old_id)
    and is_open_with(before, key, source, old_id)
  require is_swap_of(after, source, target, old_id, new_id)
    and moves_order(before, after, key, source, target)
  require is_kept_or_taken_over(start, before, key, source, old_id, new_id)
  claim changes_only_orders_of(start, after, key)
  claim every n: Int {
    is_open_with(after, key, n, old_id) == (is_open_with(before, key, n, old_id) and n != source)
  }

  claim is_carried_over(start, after, key, source, old_id, new_id)
  claim every n: Int {
    if is_carried_over(start, before, key, n, old_id, new_id) {
      is_carried_over(start, after, key, n, old_id, new_id)
    }
  }

  claim every n: Int {
    if n != source and is_kept_or_taken_over(start, before, key, n, old_id, new_id) {
      is_kept_or_taken_over(start, after, key, n, old_id, new_id)
    }
  }

  prove before.saved_order(source, key) == start.saved_order(source, key)
}
