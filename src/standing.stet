// Where each ad stands. Nothing here is saved, so it can't fall behind the ticks and the orders.
import time
import ./catalog { Catalog }
import ./readiness { Video }
import ./state { Ad, CampaignKey, Order, Scope, State, Viewer }

pub type Stage = ready | waiting | assembled | canceled

pub data Standing { number: Int, ad: Ad, orders: Map<CampaignKey, Order>, lacks: List<Video> }

pub fn Standing.new(
  db: State,
  viewer: Viewer,
  catalog: Catalog,
  number: Int,
  ad: Ad,
  scope: Scope = none,
) -> Standing {
  proved require catalog.is_of(db) and db.saved_ad(number) == ad
  claim result.number == number and result.ad == ad and result.is_of(db, scope)

  Standing {
    number,
    ad,
    orders: db.orders_within(viewer, scope, number),
    lacks: catalog.lacks(ad.recipe),
  }
}

// It has just the orders that count for its ad, and each video that the ad misses, once.
pub spec fn Standing.is_of(self, db: State, scope: Scope) -> Bool {
  db.saved_ad(@number) == @ad
    and (every campaign: CampaignKey {
      @orders.get(campaign) == db.order_within(scope, @number, campaign)
    })
    and (every video: Video { @lacks.has(video) == db.misses(@ad.recipe, video) })
    and @lacks.all_distinct(it => it)
    and @stage() == saved_stage(db, @number, @ad, scope)
    and @due() == db.due_within(scope, @number)
}

pub spec fn saved_stage(db: State, number: Int, ad: Ad, scope: Scope) -> Stage {
  if ad.assembly is not none { return :assembled }
  if not db.is_wanted_within(scope, number) { return :canceled }
  if db.misses_nothing(ad.recipe) { :ready } else { :waiting }
}

// Just enough to pick out the ads that a query needs in full. `is_mine` says that the viewer has an
// order for it.
pub data Outline { number: Int, stage: Stage, is_mine: Bool }

pub spec fn saved_outline(db: State, user_id: Str, row: (Int, Ad), scope: Scope) -> Outline {
  (number, ad) = row
  is_mine = any id: Text {
    db.order_within(scope, number, CampaignKey { owner: user_id, id }) is not none
  }

  Outline { number, stage: saved_stage(db, number, ad, scope), is_mine }
}

// Every ad, oldest first.
pub fn all_outlines(
  db: State,
  viewer: Viewer,
  catalog: Catalog,
  scope: Scope = none,
) -> List<Outline> {
  proved require catalog.is_of(db)
  claim result == db.saved_ads().map(row => saved_outline(db, viewer.id, row, scope))

  db.ad_numbers(viewer).map(number => {
    standing = standing_of(db, viewer, catalog, number, scope)
    is_mine = standing.orders.any((campaign, _) => campaign.owner == viewer.id)
    Outline { number, stage: standing.stage(), is_mine }
  })
}

// For an ad that's known to exist.
pub fn standing_of(
  db: State,
  viewer: Viewer,
  catalog: Catalog,
  number: Int,
  scope: Scope = none,
) -> Standing {
  proved require catalog.is_of(db) and db.saved_ad(number) is not none
  claim result.number == number and result.is_of(db, scope)

  ad = db.ad_or_panic(viewer, number)
  Standing(db, viewer, catalog, number, ad, scope)
}

pub fn Standing.stage(self) -> Stage {
  // An ad is made once, and is neither dropped while someone wants it nor offered with a gap in it.
  claim (result is :assembled) == (@ad.assembly is not none)
  claim if @orders.size > 0 { result is not :canceled }
  claim (result is :ready) == (@ad.assembly is none and @orders.size > 0 and @lacks.is_empty())
  claim (result is :waiting) == (@ad.assembly is none and @orders.size > 0 and @lacks.size > 0)

  stage_of(@ad.assembly is not none, is_ordered: @orders.size > 0, is_complete: @lacks.is_empty())
}

pub table stage_of(is_assembled: Bool, is_ordered: Bool, is_complete: Bool) -> Stage {
  true  | _     | _     => :assembled
  false | false | _     => :canceled
  false | true  | true  => :ready
  false | true  | false => :waiting
}

// The first day by which anyone needs it.
pub fn Standing.due(self) -> time.Date? {
  claim result is none or @orders.any((_, order) => order.due == result)
  claim every _, order in @orders {
    if order.due is some(day) { result is some(first) and first <= day }
  }

  @orders.values().filter_map(order => order.due).min()
}
