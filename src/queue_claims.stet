// What the claims in queue.stet mean, in terms of the saved rows. None of this runs.
part of queue

// Each video that a waiting ad misses is listed once, in order, and no other is.
pub spec fn Queue.is_of(self, db: State, scope: Scope) -> Bool {
  @waiting_ads == waiting_ads(db, scope).size
    and (every video: Video {
      @jobs.any(job => job.video == video) == (ads_missing(db, scope, video) > 0)
    })
    and @jobs.all_distinct(job => job.video)
    and (every i, job in @jobs { job.place == i + 1 and job.is_of(db, scope) })
    and every i in 1..@jobs.size { may_precede(db, scope, @jobs[i - 1].video, @jobs[i].video) }
}

spec fn Job.is_of(self, db: State, scope: Scope) -> Bool {
  @finishes == ads_finished_by(db, scope, @video)
    and @finishes + @helps == ads_missing(db, scope, @video)
    and @due == first_due_for(db, scope, @video)
    and @names_its_video(db)
}

spec fn Job.names_its_video(self, db: State) -> Bool {
  db.saved_piece(@video.piece_id) is some(piece)
    and @piece == piece.name
    and @kind == piece.kind
    and match @video.version {
      :wordless => @language is none and @title == @piece
      :in_language(id) => @language is some(name)
        and db.saved_language(id)?.name == name
        and @title == "{@piece} in {name}"
    }
}

// An ad is here once, however many people have ordered it, and not if it's assembled or canceled.
pub spec fn waiting_ads(db: State, scope: Scope) -> [(Int, Ad)] {
  db.saved_ads().filter(((number, ad)) => saved_stage(db, number, ad, scope) is :waiting)
}

spec fn ads_missing(db: State, scope: Scope, video: Video) -> Int {
  waiting_ads(db, scope).count(((_, ad)) => db.misses(ad.recipe, video))
}

spec fn ads_finished_by(db: State, scope: Scope, video: Video) -> Int {
  waiting_ads(db, scope).count(((_, ad)) => misses_only(db, ad, video))
}

spec fn misses_only(db: State, ad: Ad, video: Video) -> Bool {
  every other: Video { db.misses(ad.recipe, other) == (other == video) }
}

// The first day by which any ad that misses this video is due.
spec fn first_due_for(db: State, scope: Scope, video: Video) -> time.Date? {
  earliest(waiting_ads(db, scope).map(((number, ad)) => if db.misses(ad.recipe, video) {
    db.due_within(scope, number)
  } else {
    none
  }))
}

// By the ads that it finishes, then by those that need it, and then by the most urgent of them.
spec fn may_precede(db: State, scope: Scope, video: Video, other: Video) -> Bool {
  if ads_finished_by(db, scope, video) != ads_finished_by(db, scope, other) {
    return ads_finished_by(db, scope, video) > ads_finished_by(db, scope, other)
  }

  if ads_missing(db, scope, video) != ads_missing(db, scope, other) {
    return ads_missing(db, scope, video) > ads_missing(db, scope, other)
  }

  is_needed_as_soon(db, scope, video, other)
}

// For each ad that misses `other`, one that's at least as urgent misses `video`.
spec fn is_needed_as_soon(db: State, scope: Scope, video: Video, other: Video) -> Bool {
  every (number, ad) in waiting_ads(db, scope) {
    if db.misses(ad.recipe, other) {
      any (rival, its_ad) in waiting_ads(db, scope) {
        db.misses(its_ad.recipe, video)
          and is_as_urgent(db.due_within(scope, rival), rival, db.due_within(scope, number), number)
      }
    }
  }
}

// An ad that has a date is more urgent than one that hasn't, and an older ad wins a tie.
spec fn is_as_urgent(due: time.Date?, number: Int, other_due: time.Date?, other: Int) -> Bool {
  if due == other_due { return number <= other }
  due is some(day) and (other_due is none or other_due is some(other_day) and day < other_day)
}
