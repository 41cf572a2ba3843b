// Where each ad stands. Nothing here is saved, so it can't fall behind the ticks and the orders.
import time
import ./catalog { Catalog }
import ./readiness { Video }
import ./state { Ad, Order, State, Viewer }

pub type Stage = ready | waiting | assembled | canceled

// `orders` is by user id.
pub data Standing { number: Int, ad: Ad, orders: Map<Text, Order>, lacks: List<Video> }

pub fn Standing.new(db: State, viewer: Viewer, catalog: Catalog, number: Int, ad: Ad) -> Standing {
  Standing { number, ad, orders: db.orders_for(viewer, number), lacks: catalog.lacks(ad.recipe) }
}

// Every ad, oldest first.
pub fn all_standings(db: State, viewer: Viewer, catalog: Catalog) -> List<Standing> {
  db.all_ads(viewer).map((number, ad) => Standing(db, viewer, catalog, number, ad))
}

pub fn Standing.stage(self) -> Stage {
  // An ad is made once, and is neither dropped while someone wants it nor offered with a gap in it.
  claim (result is :assembled) == (@ad.assembly is not none)
  claim if @orders.size > 0 { result is not :canceled }
  claim (result is :ready) == (@ad.assembly is none and @orders.size > 0 and @lacks.is_empty())
  claim (result is :waiting) == (@ad.assembly is none and @orders.size > 0 and @lacks.size > 0)

  stage_of(@ad.assembly is not none, is_ordered: @orders.size > 0, is_complete: @lacks.is_empty())
}

pub table stage_of(is_assembled: Bool, is_ordered: Bool, is_complete: Bool) -> Stage {
  true  | _     | _     => :assembled
  false | false | _     => :canceled
  false | true  | true  => :ready
  false | true  | false => :waiting
}

// The first day by which anyone needs it.
pub fn Standing.due(self) -> time.Date? { @orders.values().filter_map(order => order.due).min() }
