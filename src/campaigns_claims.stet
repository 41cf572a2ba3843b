// What the claims in campaigns.stet mean, in terms of the saved rows. None of this runs.
part of campaigns

spec fn Summary.key(self) -> CampaignKey { CampaignKey { owner: @owner_id, id: @id } }

spec fn is_shown(db: State, key: CampaignKey) -> Bool {
  db.saved_campaign(key) is not none and not db.is_set_aside(key.owner)
}

// It's as on the first screen, but with the campaign's own date, and where its video is.
spec fn is_ad_of(db: State, key: CampaignKey, ad: Ad) -> Bool {
  Ad { ..ad, due: db.first_due(ad.number) }.is_of(db)
    and ad.due == db.saved_order(ad.number, key)?.due
    and ad.location == db.saved_ad(ad.number)?.assembly?.location
}

spec fn is_listed(
  db: State,
  key: CampaignKey,
  user_id: Str,
  only_mine: Bool,
  with_finished: Bool,
) -> Bool {
  is_shown(db, key)
    and (not only_mine or key.owner == user_id)
    and (with_finished or not has_no_open_ad(db, key))
}

spec fn has_no_open_ad(db: State, key: CampaignKey) -> Bool {
  every number: Int { not db.is_open_order(number, key.owner, key.id) }
}

spec fn Summary.is_of(self, db: State) -> Bool { @tally.is_of(db, @key()) }

spec fn Tally.is_of(self, db: State, key: CampaignKey) -> Bool {
  @assembled == count_at(db, key, :assembled)
    and @ready == count_at(db, key, :ready)
    and @waiting == count_at(db, key, :waiting)
    and @due == earliest(db.saved_ads().map(((number, ad)) => {
      if ad.assembly is none { db.saved_order(number, key)?.due } else { none }
    }))
}

spec fn count_at(db: State, key: CampaignKey, stage: Stage) -> Int {
  db.saved_ads().count(((number, ad)) => {
    db.saved_order(number, key) is not none and saved_stage(db, number, ad, none) == stage
  })
}

// Whichever videos are made next, none of a campaign's ads waits if they include all that it
// listed, and one still does if they don't.
pub proof fn lists_just_what_it_needs(
  db: State,
  later: State,
  key: CampaignKey,
  listed: Queue,
  made: [Video],
) {
  require listed.is_of(db, key) and later.has_same_ads(db) and later.has_same_orders(db)
  require every recipe: Recipe {
    every video: Video {
      later.misses(recipe, video) == (db.misses(recipe, video) and not made.has(video))
    }
  }

  claim waiting_ads(later, key).is_empty() == listed.jobs.all(job => made.has(job.video))
}
