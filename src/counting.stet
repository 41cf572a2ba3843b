// Facts about the counts of open ads and of their orders, for proofs. None of this runs.
part of state

spec fn State.open_numbers(self) -> [Int] {
  claim result.size == @open_count() and result.all_distinct(it => it)
  claim every number: Int { result.has(number) == @is_open(number) }

  @saved_ads().filter(((number, _)) => @is_open(number)).map(it => it.0)
}

proof fn has_order_if_counted(db: State, number: Int, owner: Str) {
  claim if db.order_count_for(number, owner) > 0 and not db.is_set_aside(owner) {
    db.is_wanted(number)
  }

  if db.orders.row((number, owner))?.by_campaign.keys().first() is some(id) {
    prove db.saved_order(number, CampaignKey { owner, id }) is not none
  }
}

proof fn counts_the_open(db: State, numbers: [Int]) {
  require numbers.all_distinct(it => it)
  require every number: Int { numbers.has(number) == db.is_open(number) }
  claim numbers.size == db.open_count()

  pigeonhole(numbers, it => it, db.open_numbers())
  pigeonhole(db.open_numbers(), it => it, numbers)
}

// If no ad has been closed and the count is no higher, then none has been opened.
pub proof fn count_shows_openings(before: State, after: State) {
  require every number: Int {
    if before.is_open(number) { after.is_open(number) }
  }

  claim if after.open_count() <= before.open_count() {
    every number: Int {
      if after.is_open(number) { before.is_open(number) }
    }
  }

  pigeonhole(before.open_numbers(), it => it, after.open_numbers())
}

// Each of that person's open orders for these ads, as its ad's number and its campaign's id.
spec fn State.open_orders_among(self, ads: [(Int, Ad)], user_id: Str) -> [(Int, Text)] {
  claim result.size == ads.sum(((number, _)) => @open_orders_for(number, user_id))
  claim if ads.all_distinct(it => it.0) { result.all_distinct(it => it) }
  claim every pair: (Int, Text) {
    result.has(pair) == (ads.any(it => it.0 == pair.0) and @is_open_order(pair.0, user_id, pair.1))
  }

  (number, _) = ads.last() else return []
  earlier = @open_orders_among(ads[..ads.size - 1], user_id)
  if @open_orders_for(number, user_id) == 0 { return earlier }
  orders = @orders.row((number, user_id)) else return earlier
  earlier + orders.by_campaign.keys().map(id => (number, id))
}

proof fn counts_the_open_orders(db: State, user_id: Str, pairs: [(Int, Text)]) {
  require pairs.all_distinct(it => it)
  require every pair: (Int, Text) { pairs.has(pair) == db.is_open_order(pair.0, user_id, pair.1) }
  claim pairs.size == db.open_order_count(user_id)

  pigeonhole(pairs, it => it, db.open_orders_among(db.saved_ads(), user_id))
  pigeonhole(db.open_orders_among(db.saved_ads(), user_id), it => it, pairs)
}

// If none of their open orders has gone and the count is no higher, then none has been added.
pub proof fn count_shows_new_orders(before: State, after: State, user_id: Str) {
  require every pair: (Int, Text) {
    if before.is_open_order(pair.0, user_id, pair.1) {
      after.is_open_order(pair.0, user_id, pair.1)
    }
  }

  claim if after.open_order_count(user_id) <= before.open_order_count(user_id) {
    every pair: (Int, Text) {
      if after.is_open_order(pair.0, user_id, pair.1) {
        before.is_open_order(pair.0, user_id, pair.1)
      }
    }
  }

  pigeonhole(
    before.open_orders_among(before.saved_ads(), user_id),
    it => it,
    after.open_orders_among(after.saved_ads(), user_id),
  )
}
