// What the claims in campaigns.stet mean, in terms of the saved rows. None of this runs.
part of campaigns

spec fn Summary.key(self) -> CampaignKey { CampaignKey { owner: @owner_id, id: @id } }

spec fn is_shown(db: State, key: CampaignKey) -> Bool {
  db.saved_campaign(key) is not none and not db.is_set_aside(key.owner)
}

// It's as on the first screen, but with the campaign's own date, and where its video is.
spec fn is_ad_of(db: State, key: CampaignKey, ad: Ad) -> Bool {
  Ad { ..ad, due: db.first_due(ad.number) }.is_of(db)
    and ad.due == db.saved_order(ad.number, key)?.due
    and ad.location == db.saved_ad(ad.number)?.assembly?.location
}

spec fn is_listed(
  db: State,
  key: CampaignKey,
  user_id: Str,
  only_mine: Bool,
  with_finished: Bool,
) -> Bool {
  is_shown(db, key)
    and (not only_mine or key.owner == user_id)
    and (with_finished or not has_no_open_ad(db, key))
}

spec fn has_no_open_ad(db: State, key: CampaignKey) -> Bool {
  every number: Int { not db.is_open_order(number, key.owner, key.id) }
}

spec fn Contents.is_of(self, db: State, key: CampaignKey) -> Bool {
  @numbers.all_distinct(it => it)
    and (every number: Int {
      @numbers.has(number) == (db.saved_order(number, key) is not none)
    })
    and @is_finished() == has_no_open_ad(db, key)
    and @first_open <= @numbers.size
    and every i in 0..@first_open { is_at(db, @numbers[i], :assembled) }
}

spec fn Summary.is_of(self, db: State) -> Bool {
  @tally.is_of(db, @key()) and @is_finished == has_no_open_ad(db, @key())
}

// This leaves out `videos`.
spec fn Tally.is_of(self, db: State, key: CampaignKey) -> Bool {
  @assembled == count_at(db, key, :assembled)
    and @ready == count_at(db, key, :ready)
    and @waiting == count_at(db, key, :waiting)
    and (@due is none or any number: Int { open_due(db, key, number) == @due })
    and every number: Int { is_no_later(@due, open_due(db, key, number)) }
}

spec fn count_at(db: State, key: CampaignKey, stage: Stage) -> Int {
  db.saved_ads()
    .count(((number, _)) => db.saved_order(number, key) is not none and is_at(db, number, stage))
}

spec fn is_at(db: State, number: Int, stage: Stage) -> Bool {
  db.saved_ad(number) is some(ad) and saved_stage(db, number, ad, none) == stage
}

// The campaign's own date for this ad, if the ad is open.
spec fn open_due(db: State, key: CampaignKey, number: Int) -> time.Date? {
  if db.is_open_order(number, key.owner, key.id) { db.saved_order(number, key)?.due } else { none }
}

spec fn is_no_later(first: time.Date?, due: time.Date?) -> Bool {
  if due is some(day) { first is some(earliest) and earliest <= day }
}

// Whichever videos are made next, none of a campaign's ads waits if they include all that it
// listed, and one still does if they don't.
pub proof fn lists_just_what_it_needs(
  db: State,
  later: State,
  key: CampaignKey,
  listed: Queue,
  made: [Video],
) {
  require listed.is_of(db, key) and later.has_same_ads(db) and later.has_same_orders(db)
  require every recipe: Recipe {
    every video: Video {
      later.misses(recipe, video) == (db.misses(recipe, video) and not made.has(video))
    }
  }

  claim waiting_ads(later, key).is_empty() == listed.jobs.all(job => made.has(job.video))

  prove every (number, ad) in waiting_ads(later, key) {
    not listed.jobs.all(job => made.has(job.video))
  } by {
    prove waiting_ads(db, key).has((number, ad))
    prove every video: Video {
      if later.misses(ad.recipe, video) { listed.jobs.any(job => job.video == video) }
    }
  }

  prove every job in listed.jobs {
    made.has(job.video) or not waiting_ads(later, key).is_empty()
  } by {
    prove waiting_ads(db, key).any(((_, ad)) => db.misses(ad.recipe, job.video))
    prove every (number, ad) in waiting_ads(db, key) {
      if later.misses(ad.recipe, job.video) { waiting_ads(later, key).has((number, ad)) }
    }
  }
}
