// Which missing video would finish the most ads.
import ./readiness { Video }

// `finishes` counts the ads that lack only this video, and `needed_by` all those that lack it.
pub data Need { video: Video, finishes: Int = 0, needed_by: Int = 0 }

// `waiting` has what each ad lacks. Videos that tie stay in the order that they first appear.
pub fn rank(waiting: [List<Video>]) -> List<Need> {
  var needs = Map<Video, Need>()
  for lacks in waiting {
    for video in lacks {
      edit need = needs.get_or_insert(video, Need { video })
      need.needed_by += 1
      if lacks.size == 1 { need.finishes += 1 }
    }
  }

  needs.values().sorted_by(need => (-need.finishes, -need.needed_by))
}
