// What the claims in orders.stet mean, in terms of the saved rows. None of this runs.
part of orders

// What a campaign's order for an ad has to be, once it's asked for on top of any that it had.
spec fn combined(had: Order?, asked: Order) -> Order {
  was = had else return asked
  Order { due: earliest([was.due, asked.due]), at: was.at, since: was.since }
}

spec fn revision_of(db: State, campaign: CampaignKey) -> Int {
  db.saved_campaign(campaign)?.revision else 0
}

spec fn has_ordered(
  before: State,
  after: State,
  campaign: CampaignKey,
  recipe: Recipe,
  asked: Order,
) -> Bool {
  any number: Int {
    after.saved_ad(number)?.recipe == recipe
      and after.saved_order(number, campaign)
        == combined(before.saved_order(number, campaign), asked)
  }
}

spec fn is_due_by(db: State, recipe: Recipe, day: time.Date) -> Bool {
  any number: Int {
    db.saved_ad(number)?.recipe == recipe and db.first_due(number) is some(due) and due <= day
  }
}

// Each order is as it was, unless it's this campaign's for an ad that they chose.
spec fn orders_only(
  before: State,
  after: State,
  campaign: CampaignKey,
  is_chosen: fn(Recipe) -> Bool,
  asked: Order,
) -> Bool {
  every number: Int {
    every other: CampaignKey {
      after.saved_order(number, other) == before.saved_order(number, other)
        or after.saved_order(number, other) == combined(before.saved_order(number, other), asked)
          and other == campaign
          and after.saved_ad(number) is some(ad)
          and is_chosen(ad.recipe)
    }
  }
}

// What the rules about every mutation need: any new ad is whole and has no twin, and only this
// campaign's owner has gained orders, each for an ad that it didn't have.
spec fn only_adds_to(before: State, after: State, campaign: CampaignKey) -> Bool {
  after.has_same_lists(before)
    and after.has_same_campaigns(before)
    and after.sets_same_aside(before)
    and after.only_adds_ads(before)
    and after.only_changes_orders_of(before, campaign.owner)
    and (if before.has_no_twin_ads() { after.has_no_twin_ads() })
    and every number: Int {
      every user_id: Text {
        after.order_count_for(number, user_id) <= before.order_count_for(number, user_id)
          or user_id == campaign.owner
            and before.saved_order(number, campaign) is none
            and after.saved_order(number, campaign) is not none
      }
    }
}

// This ad's order in `source` has become `order` in `target`, which had no other for it.
spec fn moves_only(
  before: State,
  after: State,
  number: Int,
  source: CampaignKey,
  target: CampaignKey,
  order: Order,
) -> Bool {
  (target == source or before.saved_order(number, target) is none) and every n: Int {
    every campaign: CampaignKey {
      after.saved_order(n, campaign)
        == if (n, campaign) == (number, target) {
          order
        } else if (n, campaign) == (number, source) {
          none
        } else {
          before.saved_order(n, campaign)
        }
    }
  }
}

spec fn shows_all_orders(db: State, user_id: Str, shown: OwnOrders) -> Bool {
  every id: Text {
    if db.saved_order(shown.number, CampaignKey { owner: user_id, id }) is some(order) {
      shown.orders.has(OwnOrder { campaign_id: id, due: order.due, since: order.since })
    }
  }
}

// They chose that campaign's order, or with none, every one that was shown.
spec fn has_chosen_orders(db: State, user_id: Str, shown: OwnOrders, campaign_id: Text?) -> Bool {
  if campaign_id is some(id) {
    return db.saved_order(shown.number, CampaignKey { owner: user_id, id }) is not none
  }

  every own in shown.orders {
    db.saved_order(shown.number, CampaignKey { owner: user_id, id: own.campaign_id }) is some(order)
      and (order.due, order.since) == (own.due, own.since)
  }
}

spec fn keeps_every_campaign(before: State, after: State) -> Bool {
  every key: CampaignKey {
    before.saved_campaign(key) is none or after.saved_campaign(key) == before.saved_campaign(key)
  }
}

spec fn keeps_every_ad(before: State, after: State) -> Bool {
  every number: Int {
    before.saved_ad(number) is none or after.saved_ad(number) == before.saved_ad(number)
  }
}

// Its parts are on the lists, each in its place, and none is retired.
spec fn is_on_offer(db: State, recipe: Recipe) -> Bool {
  offers(db, recipe.opening, :opening)
    and offers(db, recipe.scene, :scene)
    and offers(db, recipe.closing, :closing)
    and db.saved_language(recipe.language) is some(language)
    and not language.is_retired
}

spec fn offers(db: State, id: Str, kind: Kind) -> Bool {
  db.saved_piece(id) is some(piece) and piece.kind == kind and not piece.is_retired
}

spec fn all_are_on_offer(db: State, choice: Choice) -> Bool {
  every recipe: Recipe {
    if choice.includes(recipe) { is_on_offer(db, recipe) }
  }
}
