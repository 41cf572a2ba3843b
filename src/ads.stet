// The ads that have been ordered, and what each one lacks.
part ads_claims

import fields
import time
import server/backend { User }
import ../share/kinds { Kind }
import ./account { name_of }
import ./assembly { Assembled }
import ./catalog { Catalog }
import ./lemmas { filters_agree }
import ./orders { OwnOrder, Terms }
import ./readiness { Video }
import ./recipe { Choice, Recipe }
import ./roles
import ./standing {
  all_outlines, Outline, saved_outline, saved_stage, Stage, Standing, standing_of,
}
import ./state { as_viewer, CampaignKey, State, Viewer }

pub data Part { name: Text, is_missing: Bool }

// The lists of names are joined, so that a table can search and sort them. Only a campaign's ads
// have a `location`, which is where the assembled video is.
pub data Ad {
  key number: Int,
  opening: Part,
  scene: Part,
  closing: Part,
  language: Text,
  stage: Stage,
  marketers: Text,
  campaigns: Text,
  due: time.Date?,
  assembled_at: Moment?,
  location: Text? = none,
  own_orders: List<OwnOrder>,
}

pub Ad is fields.Fields

// Which ads to list. The open ones are those that are ready or waiting.
pub type Shelf = open | ready | waiting | assembled

table Shelf.holds(self, stage: Stage) -> Bool {
  :open      | :ready or :waiting => true
  :ready     | :ready             => true
  :waiting   | :waiting           => true
  :assembled | :assembled         => true
  _          | _                  => false
}

// `counts` has the number of ads on each shelf.
pub data Board { ads: List<Ad>, counts: List<(Shelf, Int)> }

export query board(user: User, db: State, shelf: Shelf, only_mine: Bool) -> Board {
  claim succeeds == (roles.with_rank(user.role) != :newcomer)

  // A shelf lists each of its ads once, and no others, and every shelf's count is right.
  claim if succeeds {
    result.ads.map(it => it.number) == listed_numbers(db, user.id, shelf, only_mine)
  }

  claim if succeeds {
    every (other, count) in result.counts {
      count == listed_numbers(db, user.id, other, only_mine).size
    }
  }

  claim if succeeds { result.counts.map(it => it.0) == Shelf.all }
  claim if succeeds {
    every ad in result.ads { ad.is_of(db) and ad.has_orders_of(db, user.id) }
  }

  viewer = as_viewer(user)
  catalog = Catalog(db, viewer)
  all = all_outlines(db, viewer, catalog)
  prove every other: Shelf {
    all.filter(it => other.lists(it, only_mine)).map(it => it.number)
      == listed_numbers(db, user.id, other, only_mine)
  } by {
    lists_its_ads(db, viewer, all, other, only_mine)
  }

  Board {
    ads: all
      .filter(it => shelf.lists(it, only_mine))
      .map(it => describe(db, viewer, catalog, standing_of(db, viewer, catalog, it.number))),
    counts: Shelf.all.map(other => (other, all.count(it => other.lists(it, only_mine)))),
  }
}

fn Shelf.lists(self, outline: Outline, only_mine: Bool) -> Bool {
  @holds(outline.stage) and (not only_mine or outline.is_mine)
}

// One of an ad's pieces, in full.
pub data Shot {
  kind: Kind,
  name: Text,
  note: Text,
  location: Text,
  is_wordless: Bool,
  is_missing: Bool,
}

pub data ListedOrder {
  user_id: Text,
  campaign_id: Text,
  marketer: Text,
  terms: Terms,
  at: Moment,
  is_mine: Bool,
}

// All that's known about one ad. `choice` is what to send to order it.
pub data Sheet {
  ad: Ad,
  shots: List<Shot>,
  orders: List<ListedOrder>,
  assembled: Assembled?,
  choice: Choice,
}

export query sheet(user: User, db: State, number: Int) -> Sheet {
  claim succeeds == (roles.with_rank(user.role) != :newcomer and db.saved_ad(number) is not none)
  claim if succeeds { result.ad.number == number and result.ad.is_of(db) }
  claim if succeeds { result.ad.has_orders_of(db, user.id) and result.is_of(db) }

  viewer = as_viewer(user)
  catalog = Catalog(db, viewer)
  standing = Standing(db, viewer, catalog, number, db.ad_or_refuse(viewer, number))
  recipe = standing.ad.recipe
  listed = standing.orders.map((campaign, order) => ListedOrder {
    user_id: campaign.owner,
    campaign_id: campaign.id,
    marketer: name_of(db, campaign.owner),
    terms: Terms { campaign: db.campaign_or_panic(viewer, campaign).name, due: order.due },
    at: order.at,
    is_mine: campaign.owner == viewer.id,
  })

  Sheet {
    ad: describe(db, viewer, catalog, standing),
    shots: [recipe.opening, recipe.scene, recipe.closing].map(
      id => shot_of(catalog, standing.lacks, id)
    ),
    orders: listed.sorted_by(order => order.at),
    assembled: standing.ad.assembly.map(saved => Assembled(db, number, saved)),
    choice: Choice.of_one(recipe),
  }
}

fn shot_of(catalog: Catalog, lacks: [Video], piece_id: Str) -> Shot {
  piece = catalog.piece(piece_id)
  Shot {
    kind: piece.kind,
    name: piece.name,
    note: piece.note,
    location: piece.location,
    is_wordless: piece.progress.is_wordless,
    is_missing: lacks.any(video => video.piece_id == piece_id),
  }
}

pub fn describe(db: State, viewer: Viewer, catalog: Catalog, standing: Standing) -> Ad {
  proved require catalog.is_of(db) and standing.is_of(db, none)
  claim result.number == standing.number and result.is_of(db)
  claim result.has_orders_of(db, viewer.id)

  recipe = standing.ad.recipe
  var campaigns = Set<Text>(), own_orders = List<OwnOrder>()
  for campaign, order in standing.orders {
    invariant every own: OwnOrder {
      key = CampaignKey { owner: viewer.id, id: own.campaign_id }
      own_orders.has(own)
        == (not _rest.has(key)
          and standing.orders.get(key) is some(it)
          and (it.due, it.since) == (own.due, own.since))
    }

    name = db.campaign_or_panic(viewer, campaign).name
    if not name.is_empty() { campaigns.add(name) }
    if campaign.owner == viewer.id { own_orders.push(OwnOrder(campaign.id, order)) }
  }

  Ad {
    number: standing.number,
    opening: part_of(catalog, standing.lacks, recipe.opening),
    scene: part_of(catalog, standing.lacks, recipe.scene),
    closing: part_of(catalog, standing.lacks, recipe.closing),
    language: catalog.language_name(recipe.language),
    stage: standing.stage(),
    marketers: marketers_of(db, standing),
    campaigns: campaigns.into_list().sorted().join(", "),
    due: standing.due(),
    assembled_at: standing.ad.assembly?.stamp.at,
    own_orders,
  }
}

pub fn marketers_of(db: State, standing: Standing) -> Text {
  owners = Set.of(standing.orders.map((campaign, _) => campaign.owner)).into_list()
  owners.map(user_id => name_of(db, user_id)).sorted().join(", ")
}

pub fn part_of(catalog: Catalog, lacks: [Video], piece_id: Str) -> Part {
  Part {
    name: catalog.piece(piece_id).name,
    is_missing: lacks.any(video => video.piece_id == piece_id),
  }
}
