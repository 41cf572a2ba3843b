// What the claims in queue.stet mean, in terms of the saved rows. None of this runs.
part of queue

spec fn Queue.is_of(self, db: State) -> Bool {
  @waiting_ads == waiting_ads(db).size
    and (every video: Video {
      @jobs.any(job => job.video == video) == (ads_missing(db, video) > 0)
    })
    and @jobs.all_distinct(job => job.video)
    and (every i, job in @jobs { job.place == i + 1 and job.is_of(db) })
    and every i in 1..@jobs.size { @jobs[i - 1].finishes >= @jobs[i].finishes }
}

spec fn Job.is_of(self, db: State) -> Bool {
  @finishes == ads_finished_by(db, @video)
    and @finishes + @helps == ads_missing(db, @video)
    and @names_its_video(db)
}

spec fn Job.names_its_video(self, db: State) -> Bool {
  db.saved_piece(@video.piece_id) is some(piece)
    and @piece == piece.name
    and @kind == piece.kind
    and match @video.version {
      :wordless => @language is none
      :in_language(id) => @language is some(name) and db.saved_language(id)?.name == name
    }
}

spec fn Job.shows(self, need: Need) -> Bool {
  @video == need.video and @finishes == need.finishes and @finishes + @helps == need.needed_by
}

// An ad is here once, however many people have ordered it, and not if it's assembled or canceled.
spec fn waiting_ads(db: State) -> [(Int, Ad)] {
  db.saved_ads().filter(((number, ad)) => saved_stage(db, number, ad) is :waiting)
}

spec fn ads_missing(db: State, video: Video) -> Int {
  waiting_ads(db).count(((_, ad)) => db.misses(ad.recipe, video))
}

spec fn ads_finished_by(db: State, video: Video) -> Int {
  waiting_ads(db).count(((_, ad)) => misses_only(db, ad, video))
}

spec fn misses_only(db: State, ad: Ad, video: Video) -> Bool {
  every other: Video { db.misses(ad.recipe, other) == (other == video) }
}

// The waiting ads, in any order.
spec fn are_the_waiting(db: State, ads: [Standing]) -> Bool {
  is_permutation(ads.map(it => (it.number, it.ad)), waiting_ads(db))
    and every standing in ads { standing.is_of(db) }
}

proof fn counts_agree(db: State, ads: [Standing], video: Video) {
  require are_the_waiting(db, ads)
  claim ads.map(it => it.lacks).count(lacks => lacks.has(video)) == ads_missing(db, video)
  claim ads.map(it => it.lacks).count(lacks => is_only(lacks, video)) == ads_finished_by(db, video)

  prove every it in ads { is_only(it.lacks, video) == misses_only(db, it.ad, video) } by {
    prove if it.lacks.size > 1 {
      it.lacks[0] != it.lacks[1]
        and db.misses(it.ad.recipe, it.lacks[0])
        and db.misses(it.ad.recipe, it.lacks[1])
    }

    prove it.lacks.has(video) == db.misses(it.ad.recipe, video)
  }

  rows = ads.map(it => (it.number, it.ad))
  prove ads.map(it => it.lacks).count(lacks => lacks.has(video))
    == rows.count(((_, ad)) => db.misses(ad.recipe, video))
  prove ads.map(it => it.lacks).count(lacks => is_only(lacks, video))
    == rows.count(((_, ad)) => misses_only(db, ad, video))
}
