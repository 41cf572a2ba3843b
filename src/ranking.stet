// Which missing video would finish the most ads.
import ./readiness { Video }

// `finishes` counts the ads that lack only this video, and `needed_by` all those that lack it.
pub data Need { video: Video, finishes: Size, needed_by: Size }

// `waiting` has what each ad lacks. Videos that tie stay in the order that they first appear.
pub fn rank(waiting: [List<Video>]) -> List<Need> {
  // Each score is the number of ads that lack this video and nothing else, and the highest is
  // first.
  claim every need in result {
    need.finishes == waiting.count(lacks => is_only(lacks, need.video))
  }

  claim every i in 1..result.size { result[i - 1].finishes >= result[i].finishes }

  claim if every lacks in waiting { lacks.all_distinct(it => it) } {
    every need in result {
      need.needed_by == waiting.count(lacks => lacks.has(need.video))
    }
  }

  // A tie goes to the video that more ads need, and then to the one that an earlier ad needs.
  claim every i in 1..result.size {
    if result[i - 1].finishes == result[i].finishes {
      result[i - 1].needed_by >= result[i].needed_by
    }
  }

  claim every i in 1..result.size {
    if result[i - 1].finishes == result[i].finishes
        and result[i - 1].needed_by == result[i].needed_by {
      first_to_lack(waiting, result[i - 1].video) <= first_to_lack(waiting, result[i].video)
    }
  }

  // No ad waits for a video that isn't listed, and nobody is sent to make one twice, or for
  // nothing.
  claim every lacks in waiting {
    every video in lacks { result.any(need => need.video == video) }
  }

  claim every i in 0..result.size {
    every j in 0..i { result[i].video != result[j].video }
  }

  claim every need in result { waiting.any(lacks => lacks.has(need.video)) }

  finishing = count_finishing(waiting)
  needs = count_needing(waiting).map((video, needed_by) => {
    Need { video, finishes: finishing.get(video) else 0, needed_by }
  })

  prove every j in 0..needs.size {
    every i in 0..j {
      needs[i].video != needs[j].video
        and first_to_lack(waiting, needs[i].video) <= first_to_lack(waiting, needs[j].video)
    }
  }

  needs.sorted_by(need => (-need.finishes, -need.needed_by))
}

fn count_finishing(waiting: [List<Video>]) -> Map<Video, Size> {
  claim every video: Video {
    (result.get(video) else 0) == waiting.count(lacks => is_only(lacks, video))
  }

  var counts = Map<Video, Size>()
  for done, lacks in waiting {
    invariant every video: Video {
      (counts.get(video) else 0) == waiting[..done].count(it => is_only(it, video))
    }

    if lacks.size == 1 { counts.get_or_insert(lacks[0], 0) += 1 }
  }

  counts
}

fn count_needing(waiting: [List<Video>]) -> Map<Video, Size> {
  claim every video: Video { result.has(video) == waiting.any(lacks => lacks.has(video)) }
  claim if every lacks in waiting { lacks.all_distinct(it => it) } {
    every video: Video {
      (result.get(video) else 0) == waiting.count(lacks => lacks.has(video))
    }
  }

  claim every j in 0..result.size {
    every i in 0..j {
      first_to_lack(waiting, result.keys()[i]) <= first_to_lack(waiting, result.keys()[j])
    }
  }

  var counts = Map<Video, Size>()
  for done, lacks in waiting {
    invariant every video: Video {
      (counts.get(video) else 0) == waiting[..done].sum(it => it.count_of(video))
    }

    for at, video in lacks {
      invariant every v: Video {
        (counts.get(v) else 0)
          == waiting[..done].sum(it => it.count_of(v)) + lacks[..at].count_of(v)
      }

      counts.get_or_insert(video, 0) += 1
    }
  }

  counts
}

pub spec fn is_only(lacks: [Video], video: Video) -> Bool { lacks.size == 1 and lacks[0] == video }

pub spec fn first_to_lack(waiting: [List<Video>], video: Video) -> Int {
  waiting.find_where(lacks => lacks.has(video)) else waiting.size
}
