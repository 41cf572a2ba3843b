// Why the counts in counting.stet are right, and how a swap changes them. None of this runs.
part of state

// A list that has each ad of some sort once is as long as the count of those among the saved ads.
pub proof fn counts_ads(db: State, numbers: [Int], is_counted: fn(Int) -> Bool) {
  require numbers.all_distinct(it => it)
  require every number: Int {
    numbers.has(number) == (db.saved_ad(number) is not none and is_counted(number))
  }

  claim numbers.size == db.saved_ads().count(((number, _)) => is_counted(number))

  spec saved = db.saved_ads().filter(((number, _)) => is_counted(number)).map(it => it.0)
  prove every number: Int { numbers.has(number) == saved.has(number) }
  same_size(numbers, saved)
}

// The keys of the rows that have this campaign's orders.
spec fn State.order_keys_in(self, key: CampaignKey) -> [(Int, Text)] {
  claim result.size == @ad_count(key) and result.all_distinct(it => it)
  claim every id: (Int, Text) {
    result.has(id) == (id.1 == key.owner and @saved_order(id.0, key) is not none)
  }

  @orders.entries()
    .filter(((id, row)) => id.1 == key.owner and row.by_campaign.has(key.id))
    .map(it => it.0)
}

proof fn has_order_if_counted(db: State, number: Int, owner: Str) {
  claim if db.order_count_for(number, owner) > 0 and not db.is_set_aside(owner) {
    db.is_wanted(number)
  }

  if db.orders.row((number, owner))?.by_campaign.keys().first() is some(id) {
    prove db.saved_order(number, CampaignKey { owner, id }) is not none
  }
}

// Each of that person's open orders for these ads, as its ad's number and its campaign's id.
spec fn State.open_orders_among(self, ads: [(Int, Ad)], user_id: Str) -> [(Int, Text)] {
  claim result.size == ads.sum(((number, _)) => @open_orders_for(number, user_id))
  claim if ads.all_distinct(it => it.0) { result.all_distinct(it => it) }
  claim every pair: (Int, Text) {
    result.has(pair) == (ads.any(it => it.0 == pair.0) and @is_open_order(pair.0, user_id, pair.1))
  }

  (number, _) = ads.last() else return []
  earlier = @open_orders_among(ads[..ads.size - 1], user_id)
  if @open_orders_for(number, user_id) == 0 { return earlier }
  orders = @orders.row((number, user_id)) else return earlier
  earlier + orders.by_campaign.keys().map(id => (number, id))
}

// Giving up one open order for at most one other doesn't raise its owner's count.
pub proof fn count_after_carrying_over(
  before: State,
  after: State,
  key: CampaignKey,
  source: Int,
  target: Int,
) {
  spec is_carried = before.is_open_order(source, key.owner, key.id)
    and not after.is_open_order(source, key.owner, key.id)
    and every pair: (Int, Text) {
      if after.is_open_order(pair.0, key.owner, pair.1) {
        before.is_open_order(pair.0, key.owner, pair.1) or pair == (target, key.id)
      }
    }

  claim if is_carried {
    after.open_order_count(key.owner) <= before.open_order_count(key.owner)
  }

  if is_carried {
    pigeonhole(
      after.open_orders_among(after.saved_ads(), key.owner),
      pair => if pair == (target, key.id) { (source, key.id) } else { pair },
      before.open_orders_among(before.saved_ads(), key.owner),
    )
  }
}
