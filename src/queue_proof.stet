// The steps from the lists that queue.stet builds to the saved rows that its claims are about.
part of queue

spec fn Job.shows(self, need: Need) -> Bool {
  @video == need.video and @finishes == need.finishes and @finishes + @helps == need.needed_by
}

// The waiting ads, in any order.
spec fn are_the_waiting(db: State, scope: Scope, ads: [Standing]) -> Bool {
  is_permutation(ads.map(it => (it.number, it.ad)), waiting_ads(db, scope))
    and every standing in ads { standing.is_of(db, scope) }
}

spec fn are_by_urgency(ads: [Standing]) -> Bool {
  every j in 0..ads.size {
    every i in 0..j {
      is_as_urgent(ads[i].due(), ads[i].number, ads[j].due(), ads[j].number)
    }
  }
}

spec fn are_first_due_days(days: Map<Video, time.Date>, ads: [Standing]) -> Bool {
  (every video, day in days { ads.any(ad => ad.lacks.has(video) and ad.due() == day) })
    and every ad in ads {
      every video in ad.lacks {
        if ad.due() is some(day) { days.get(video) is some(first) and first <= day }
      }
    }
}

proof fn counts_agree(db: State, scope: Scope, ads: [Standing], video: Video) {
  require are_the_waiting(db, scope, ads)
  claim ads.map(it => it.lacks).count(lacks => lacks.has(video)) == ads_missing(db, scope, video)
  claim ads.map(it => it.lacks).count(lacks => is_only(lacks, video))
    == ads_finished_by(db, scope, video)

  prove every it in ads { is_only(it.lacks, video) == misses_only(db, it.ad, video) } by {
    prove if it.lacks.size > 1 {
      it.lacks[0] != it.lacks[1]
        and db.misses(it.ad.recipe, it.lacks[0])
        and db.misses(it.ad.recipe, it.lacks[1])
    }
  }

  rows = ads.map(it => (it.number, it.ad))
  prove ads.map(it => it.lacks).count(lacks => lacks.has(video))
    == rows.count(((_, ad)) => db.misses(ad.recipe, video))
  prove ads.map(it => it.lacks).count(lacks => is_only(lacks, video))
    == rows.count(((_, ad)) => misses_only(db, ad, video))
}

proof fn earlier_is_more_urgent(
  db: State,
  scope: Scope,
  ads: [Standing],
  video: Video,
  other: Video,
) {
  require are_the_waiting(db, scope, ads) and are_by_urgency(ads)
  claim if first_to_lack(ads.map(it => it.lacks), video)
      <= first_to_lack(ads.map(it => it.lacks), other) {
    is_needed_as_soon(db, scope, video, other)
  }

  spec rows = ads.map(it => (it.number, it.ad))
  permutation_has_same_items(rows, waiting_ads(db, scope))
  spec first = first_to_lack(ads.map(it => it.lacks), video)
  if first < ads.size {
    prove waiting_ads(db, scope).has((ads[first].number, ads[first].ad))
      and db.misses(ads[first].ad.recipe, video)
  }
}

proof fn due_days_agree(
  db: State,
  scope: Scope,
  ads: [Standing],
  days: Map<Video, time.Date>,
  video: Video,
) {
  require are_the_waiting(db, scope, ads) and are_first_due_days(days, ads)
  claim days.get(video) == first_due_for(db, scope, video)

  permutation_map(
    ads.map(it => (it.number, it.ad)),
    waiting_ads(db, scope),
    ((number, ad)) => if db.misses(ad.recipe, video) { db.due_within(scope, number) } else { none },
  )
  spec shown = ads.map(it => if it.lacks.has(video) { it.due() } else { none })
  prove identical(
    shown,
    ads.map(it => (it.number, it.ad)).map(((number, ad)) => if db.misses(ad.recipe, video) {
      db.due_within(scope, number)
    } else {
      none
    }),
  )
  prove days.get(video) is none or shown.has(days.get(video))
  prove every due in shown {
    if due is some(day) { days.get(video) is some(first) and first <= day }
  }
}

proof fn first_finishes_most(db: State, scope: Scope, queue: Queue) {
  require queue.is_of(db, scope)
  claim if queue.jobs.first() is some(job) {
    every video: Video { ads_finished_by(db, scope, video) <= job.finishes }
  }

  prove every i in 0..queue.jobs.size { queue.jobs[0].finishes >= queue.jobs[i].finishes }
  prove every video: Video {
    ads_finished_by(db, scope, video) <= ads_missing(db, scope, video)
  }
}
