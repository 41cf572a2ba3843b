// The artists' queue: the missing videos, with the one that would finish the most ads first.
import fields
import time
import server/backend { User }
import ../share/kinds { Kind }
import ./catalog { Catalog }
import ./ranking { rank }
import ./readiness { Video }
import ./standing { all_standings, Standing }
import ./state { as_viewer, State }

// `language` is none for a wordless piece. `helps` counts the ads that lack this and something
// else.
pub data Job {
  key video: Video,
  place: Int,
  title: Text,
  kind: Kind,
  piece: Text,
  language: Text?,
  finishes: Int,
  helps: Int,
  due: time.Date?,
}

pub Job is fields.Fields

pub data Queue { jobs: List<Job>, waiting_ads: Int }

export query list(user: User, db: State) -> Queue {
  viewer = as_viewer(user)
  catalog = Catalog(db, viewer)
  waiting =
    most_urgent_first(all_standings(db, viewer, catalog).filter(it => it.stage() is :waiting))
  due_days = first_due_days(waiting)

  var jobs = List<Job>()
  for index, need in rank(waiting.map(standing => standing.lacks)) {
    piece = catalog.piece(need.video.piece_id)
    jobs.push(Job {
      video: need.video,
      place: index + 1,
      title: catalog.title_of(need.video),
      kind: piece.kind,
      piece: piece.name,
      language: if need.video.version is :in_language(id) {
        catalog.language_name(id)
      } else {
        none
      },
      finishes: need.finishes,
      helps: need.needed_by - need.finishes,
      due: due_days.get(need.video),
    })
  }

  Queue { jobs, waiting_ads: waiting.size }
}

// The ranking keeps this order among videos that tie. Ads with no date go last, oldest first.
fn most_urgent_first(ads: [Standing]) -> List<Standing> {
  ads.sorted_by(ad => if ad.due() is some(day) {
    (0, day.year, day.month, day.day)
  } else {
    (1, 0, 1, 1)
  })
}

fn first_due_days(ads: [Standing]) -> Map<Video, time.Date> {
  var days = Map<Video, time.Date>()
  for ad in ads {
    day = ad.due() else continue
    for video in ad.lacks { days[video] = min(days.get(video) else day, day) }
  }

  days
}
