// What the claims in queue.stet mean, in terms of the saved rows. None of this runs.
part of queue

// Each video that a waiting ad misses is listed once, in order, and no other is.
spec fn Queue.is_of(self, db: State) -> Bool {
  @waiting_ads == waiting_ads(db).size
    and (every video: Video {
      @jobs.any(job => job.video == video) == (ads_missing(db, video) > 0)
    })
    and @jobs.all_distinct(job => job.video)
    and (every i, job in @jobs { job.place == i + 1 and job.is_of(db) })
    and every i in 1..@jobs.size { may_precede(db, @jobs[i - 1].video, @jobs[i].video) }
}

spec fn Job.is_of(self, db: State) -> Bool {
  @finishes == ads_finished_by(db, @video)
    and @finishes + @helps == ads_missing(db, @video)
    and @due == first_due_for(db, @video)
    and @names_its_video(db)
}

spec fn Job.names_its_video(self, db: State) -> Bool {
  db.saved_piece(@video.piece_id) is some(piece)
    and @piece == piece.name
    and @kind == piece.kind
    and match @video.version {
      :wordless => @language is none and @title == @piece
      :in_language(id) => @language is some(name)
        and db.saved_language(id)?.name == name
        and @title == "{@piece} in {name}"
    }
}

// An ad is here once, however many people have ordered it, and not if it's assembled or canceled.
spec fn waiting_ads(db: State) -> [(Int, Ad)] {
  db.saved_ads().filter(((number, ad)) => saved_stage(db, number, ad) is :waiting)
}

spec fn ads_missing(db: State, video: Video) -> Int {
  waiting_ads(db).count(((_, ad)) => db.misses(ad.recipe, video))
}

spec fn ads_finished_by(db: State, video: Video) -> Int {
  waiting_ads(db).count(((_, ad)) => misses_only(db, ad, video))
}

spec fn misses_only(db: State, ad: Ad, video: Video) -> Bool {
  every other: Video { db.misses(ad.recipe, other) == (other == video) }
}

// The first day by which any ad that misses this video is due.
spec fn first_due_for(db: State, video: Video) -> time.Date? {
  earliest(waiting_ads(db)
    .map(((number, ad)) => if db.misses(ad.recipe, video) { db.first_due(number) } else { none }))
}

// By the ads that it finishes, then by those that need it, and then by the most urgent of them.
spec fn may_precede(db: State, video: Video, other: Video) -> Bool {
  if ads_finished_by(db, video) != ads_finished_by(db, other) {
    return ads_finished_by(db, video) > ads_finished_by(db, other)
  }

  if ads_missing(db, video) != ads_missing(db, other) {
    return ads_missing(db, video) > ads_missing(db, other)
  }

  is_needed_as_soon(db, video, other)
}

// For each ad that misses `other`, one that's at least as urgent misses `video`.
spec fn is_needed_as_soon(db: State, video: Video, other: Video) -> Bool {
  every (number, ad) in waiting_ads(db) {
    if db.misses(ad.recipe, other) {
      any (rival, its_ad) in waiting_ads(db) {
        db.misses(its_ad.recipe, video)
          and is_as_urgent(db.first_due(rival), rival, db.first_due(number), number)
      }
    }
  }
}

// An ad that has a date is more urgent than one that hasn't, and an older ad wins a tie.
spec fn is_as_urgent(due: time.Date?, number: Int, other_due: time.Date?, other: Int) -> Bool {
  if due == other_due { return number <= other }
  due is some(day) and (other_due is none or other_due is some(other_day) and day < other_day)
}
