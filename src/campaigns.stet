// Following campaigns: how far along each one is, and what it still needs.
part campaigns_claims

import fields
import time
import extra/text_order
import server/backend { User }
import ./account { name_of }
import ./ads { Ad, describe }
import ./campaign_changes { Edition }
import ./catalog { Catalog }
import ./due_dates
import ./queue { Queue, queue_for, waiting_ads }
import ./readiness { Video }
import ./recipe { Recipe }
import ./roles
import ./standing { saved_stage, Stage, Standing }
import ./state { as_viewer, CampaignKey, counts_ads, State, Viewer }

// `videos` counts those that it lacks, and `due` is the earliest date of its orders for open ads.
pub data Tally {
  assembled: Int = 0,
  ready: Int = 0,
  waiting: Int = 0,
  videos: Int = 0,
  due: time.Date? = none,
}

pub data Summary {
  owner_id: Text,
  id: Text,
  title: Text,
  owner: Text,
  is_mine: Bool,
  tally: Tally,
  is_finished: Bool,
}

pub Summary is fields.Fields

// The earliest comes first, and those with no date last.
export query list(user: User, db: State, only_mine: Bool, with_finished: Bool) -> List<Summary> {
  claim succeeds == (roles.with_rank(user.role) != :newcomer)
  claim if succeeds {
    every summary in result { summary.is_of(db) }
  }

  claim if succeeds { result.all_distinct(it => it.key()) }
  claim if succeeds {
    every key: CampaignKey {
      result.any(it => it.key() == key) == is_listed(db, key, user.id, only_mine, with_finished)
    }
  }

  viewer = as_viewer(user)
  catalog = Catalog(db, viewer)
  keys = db.campaign_keys(viewer)
  var summaries = List<Summary>()
  for done, key in keys {
    invariant every summary in summaries { summary.is_of(db) }
    invariant summaries.all_distinct(it => it.key())
    invariant every other: CampaignKey {
      summaries.any(it => it.key() == other)
        == (keys[..done].has(other) and is_listed(db, other, user.id, only_mine, with_finished))
    }

    if only_mine and key.owner != viewer.id { continue }
    contents = Contents(db, viewer, key)
    if not with_finished and contents.is_finished() { continue }
    summaries.push(summary_of(db, viewer, catalog, key, contents))
  }

  earliest_first(summaries)
}

fn earliest_first(summaries: [Summary]) -> List<Summary> {
  claim is_permutation(result, summaries)

  summaries.sorted_by(
    it => (
      due_dates.sort_key(it.tally.due),
      text_order.sort_key(it.title),
      text_order.sort_key(it.owner),
    )
  )
}

// `queue` counts only this campaign's ads and dates. `edition` is what to send to change it.
pub data Sheet { summary: Summary, queue: Queue, edition: Edition }

export query sheet(user: User, db: State, owner_id: Text, id: Text) -> Sheet {
  spec asked = CampaignKey { owner: owner_id, id }
  claim succeeds == (roles.with_rank(user.role) != :newcomer and is_shown(db, asked))
  claim if succeeds { result.summary.key() == asked and result.summary.is_of(db) }
  claim if succeeds { result.queue.is_of(db, asked) }
  claim if succeeds {
    result.edition.key() == asked and db.saved_campaign(asked)?.revision == result.edition.revision
  }

  (viewer, key) = (as_viewer(user), CampaignKey { owner: owner_id, id })
  revision = db.campaign_or_refuse(viewer, key).revision
  catalog = Catalog(db, viewer)
  Sheet {
    summary: summary_of(db, viewer, catalog, key, Contents(db, viewer, key)),
    queue: queue_for(db, viewer, catalog, key),
    edition: Edition { owner_id, id, revision },
  }
}

// Each is due on this campaign's own date for it.
export query ads(user: User, db: State, owner_id: Text, id: Text) -> List<Ad> {
  spec asked = CampaignKey { owner: owner_id, id }
  claim succeeds == (roles.with_rank(user.role) != :newcomer and is_shown(db, asked))
  claim if succeeds {
    result.all_distinct(ad => ad.number) and every number: Int {
      result.any(ad => ad.number == number) == (db.saved_order(number, asked) is not none)
    }
  }

  claim if succeeds {
    every ad in result { is_ad_of(db, asked, ad) and ad.has_orders_of(db, user.id) }
  }

  (viewer, key) = (as_viewer(user), CampaignKey { owner: owner_id, id })
  db.check_campaign_is_shown(viewer, key)
  catalog = Catalog(db, viewer)
  db.ads_in(viewer, key).map(number => ad_in(db, viewer, catalog, key, number))
}

fn ad_in(db: State, viewer: Viewer, catalog: Catalog, key: CampaignKey, number: Int) -> Ad {
  proved require catalog.is_of(db) and not db.is_set_aside(key.owner)
  claim result.number == number
    and is_ad_of(db, key, result)
    and result.has_orders_of(db, viewer.id)

  ad = db.ad_or_panic(viewer, number)
  Ad {
    ..describe(db, viewer, catalog, Standing(db, viewer, catalog, number, ad)),
    due: db.order_in(viewer, key, number)?.due,
    location: ad.assembly?.location,
  }
}

// The names of the viewer's own campaigns that aren't finished.
pub fn unfinished_names(db: State, viewer: Viewer) -> List<Text> {
  db.campaign_keys(viewer)
    .filter(key => key.owner == viewer.id and not Contents(db, viewer, key).is_finished())
    .map(key => Text(db.campaign_or_panic(viewer, key).name))
    .filter(name => not name.is_empty())
    .sorted_by(name => text_order.sort_key(name))
}

// A campaign's ads, oldest first. Those before the position `first_open` are assembled, so a tally
// needn't read them again.
data Contents { numbers: List<Int>, first_open: Size }

fn Contents.new(db: State, viewer: Viewer, key: CampaignKey) -> Contents {
  proved require not db.is_set_aside(key.owner)
  claim result.is_of(db, key)

  numbers = db.ads_in(viewer, key)
  first_open =
    numbers.find_where(it => db.ad_or_panic(viewer, it).assembly is none) else numbers.size
  Contents { numbers, first_open }
}

fn Contents.is_finished(self) -> Bool { @first_open == @numbers.size }

fn summary_of(
  db: State,
  viewer: Viewer,
  catalog: Catalog,
  key: CampaignKey,
  contents: Contents,
) -> Summary {
  proved require catalog.is_of(db) and not db.is_set_aside(key.owner) and contents.is_of(db, key)
  claim result.key() == key and result.is_of(db)

  Summary {
    owner_id: key.owner,
    id: key.id,
    title: db.campaign_or_panic(viewer, key).title(),
    owner: name_of(db, key.owner),
    is_mine: key.owner == viewer.id,
    tally: tally_of(db, viewer, catalog, key, contents),
    is_finished: contents.is_finished(),
  }
}

fn tally_of(
  db: State,
  viewer: Viewer,
  catalog: Catalog,
  key: CampaignKey,
  contents: Contents,
) -> Tally {
  proved require catalog.is_of(db) and not db.is_set_aside(key.owner) and contents.is_of(db, key)
  claim result.is_of(db, key)

  var tally = Tally { assembled: contents.first_open }, videos = Set<Video>()
  numbers = contents.numbers
  for done in contents.first_open..numbers.size {
    invariant tally.assembled == numbers[..done].count(it => is_at(db, it, :assembled))
    invariant tally.ready == numbers[..done].count(it => is_at(db, it, :ready))
    invariant tally.waiting == numbers[..done].count(it => is_at(db, it, :waiting))
    invariant tally.due is none or any i in 0..done { open_due(db, key, numbers[i]) == tally.due }
    invariant every i in 0..done { is_no_later(tally.due, open_due(db, key, numbers[i])) }

    number = numbers[done]
    ad = db.ad_or_panic(viewer, number)
    if ad.assembly is not none {
      tally.assembled += 1
      continue
    }

    lacks = catalog.lacks(ad.recipe)
    if lacks.is_empty() { tally.ready += 1 } else { tally.waiting += 1 }
    for video in lacks { videos.add(video) }
    due = db.order_in(viewer, key, number)?.due
    if due_dates.is_earlier(due, tally.due) { tally.due = due }
  }

  prove every stage: Stage {
    if stage != :canceled {
      numbers.count(it => is_at(db, it, stage)) == count_at(db, key, stage)
    }
  } by {
    counts_ads(
      db,
      numbers.filter(it => is_at(db, it, stage)),
      it => db.saved_order(it, key) is not none and is_at(db, it, stage),
    )
  }

  Tally { ..tally, videos: videos.size }
}
