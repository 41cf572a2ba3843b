// The artists' queue: the missing videos, with the one that would finish the most ads first.
part queue_claims
part queue_proof

import calls { Seen }
import fields
import time
import server/backend { Now, User }
import ../share/kinds { Kind }
import ./account { name_of }
import ./catalog { Catalog }
import ./due_dates
import ./lemmas { filters_agree }
import ./pieces { piece_of }
import ./ranking { first_to_lack, is_only, Need, rank }
import ./readiness { Stamp, Video }
import ./roles
import ./standing { all_outlines, saved_outline, saved_stage, Standing, standing_of }
import ./state { Ad, as_artist, as_viewer, earliest, Scope, State, Viewer }

// An artist's word that they're making a video.
pub data Start { video: Video, artist: Text, at: Moment, is_mine: Bool }

fn Start.new(db: State, viewer: Viewer, video: Video, stamp: Stamp) -> Start {
  Start {
    video,
    artist: name_of(db, stamp.user_id),
    at: stamp.at,
    is_mine: stamp.user_id == viewer.id,
  }
}

// `language` is none for a wordless piece. `helps` counts the ads that lack this and something
// else.
pub data Job {
  key video: Video,
  place: Int,
  title: Text,
  kind: Kind,
  piece: Text,
  language: Text?,
  finishes: Int,
  helps: Int,
  due: time.Date?,
  start: Start?,
}

pub Job is fields.Fields

pub data Queue { jobs: List<Job>, waiting_ads: Int }

export query list(user: User, db: State) -> Queue {
  claim succeeds == (roles.with_rank(user.role) != :newcomer)
  claim if succeeds { result.is_of(db, none) }

  viewer = as_viewer(user)
  queue_for(db, viewer, Catalog(db, viewer), none)
}

// What would move things along. A new studio needs its lists first.
pub type NextStep = add_language | add_piece(Kind) | make(Job) | nothing

export query next_step(user: User, db: State) -> NextStep {
  claim succeeds == (roles.with_rank(user.role) != :newcomer)

  // No other video would finish more ads, and nobody is told to rest while an ad waits.
  claim if succeeds and result is :make(job) {
    job.is_of(db, none) and every video: Video { ads_finished_by(db, none, video) <= job.finishes }
  }

  claim if succeeds and result is :make(job) { ads_missing(db, none, job.video) > 0 }

  claim if succeeds and result is :nothing {
    every video: Video { ads_missing(db, none, video) == 0 }
  }

  // Nobody is sent to a list unless it's empty.
  claim if succeeds and result is :add_language {
    every id: Text { db.saved_language(id) is none }
  }

  claim if succeeds and result is :add_piece(kind) {
    every id: Text { db.saved_piece(id)?.kind != kind }
  }

  viewer = as_viewer(user)
  catalog = Catalog(db, viewer)
  if catalog.languages.size == 0 { return :add_language }
  for kind in Kind.all {
    if not catalog.pieces.any((_, piece) => piece.kind == kind) { return :add_piece(kind) }
  }

  queue = queue_for(db, viewer, catalog, none)
  proof first_finishes_most(db, none, queue)
  if queue.jobs.first() is some(job) { :make(job) } else { :nothing }
}

pub fn queue_for(db: State, viewer: Viewer, catalog: Catalog, scope: Scope) -> Queue {
  proved require catalog.is_of(db)
  claim result.is_of(db, scope)

  waiting = most_urgent_first(all_waiting(db, viewer, catalog, scope))
  due_days = first_due_days(waiting)
  needs = needs_of(db, scope, waiting)
  prove every video: Video { due_days.get(video) == first_due_for(db, scope, video) } by {
    due_days_agree(db, scope, waiting, due_days, video)
  }

  var jobs = List<Job>()
  for index, need in needs {
    invariant jobs.size == index
    invariant every i in 0..index {
      jobs[i].shows(needs[i])
        and jobs[i].place == i + 1
        and jobs[i].due == due_days.get(needs[i].video)
        and jobs[i].names_its_video(db)
    }

    piece = catalog.piece(need.video.piece_id)
    jobs.push(Job {
      video: need.video,
      place: index + 1,
      title: catalog.title_of(need.video),
      kind: piece.kind,
      piece: piece.name,
      language: catalog.language_of(need.video),
      finishes: need.finishes,
      helps: need.needed_by - need.finishes,
      due: due_days.get(need.video),
      start: piece.progress.started.get(need.video.version)
        .map(stamp => Start(db, viewer, need.video, stamp)),
    })
  }

  Queue { jobs, waiting_ads: waiting.size }
}

fn needs_of(db: State, scope: Scope, waiting: [Standing]) -> List<Need> {
  proved require are_the_waiting(db, scope, waiting) and are_by_urgency(waiting)
  claim every video: Video {
    result.any(need => need.video == video) == (ads_missing(db, scope, video) > 0)
  }

  claim every need in result {
    need.finishes == ads_finished_by(db, scope, need.video)
      and need.needed_by == ads_missing(db, scope, need.video)
  }

  claim result.all_distinct(need => need.video)
  claim every i in 1..result.size { may_precede(db, scope, result[i - 1].video, result[i].video) }

  all_lacks = waiting.map(standing => standing.lacks)
  prove every video: Video {
    all_lacks.count(lacks => lacks.has(video)) == ads_missing(db, scope, video)
      and all_lacks.count(lacks => is_only(lacks, video)) == ads_finished_by(db, scope, video)
  } by {
    counts_agree(db, scope, waiting, video)
  }

  prove every video: Video {
    every other: Video {
      if first_to_lack(all_lacks, video) <= first_to_lack(all_lacks, other) {
        is_needed_as_soon(db, scope, video, other)
      }
    }
  } by {
    earlier_is_more_urgent(db, scope, waiting, video, other)
  }

  rank(all_lacks)
}

fn all_waiting(db: State, viewer: Viewer, catalog: Catalog, scope: Scope) -> List<Standing> {
  proved require catalog.is_of(db)
  claim result.map(it => (it.number, it.ad)) == waiting_ads(db, scope)
  claim every standing in result { standing.is_of(db, scope) }

  waiting = all_outlines(db, viewer, catalog, scope).filter(it => it.stage is :waiting)
  proof filters_agree(
    db.saved_ads(),
    row => saved_outline(db, viewer.id, row, scope),
    ((number, ad)) => saved_stage(db, number, ad, scope) is :waiting,
    it => it.stage is :waiting,
  )
  waiting.map(it => standing_of(db, viewer, catalog, it.number, scope))
}

// The ranking keeps this order among videos that tie. Ads with no date go last, oldest first.
fn most_urgent_first(ads: [Standing]) -> List<Standing> {
  claim is_permutation(result, ads)
  claim are_by_urgency(result)

  ads.sorted_by(ad => (due_dates.sort_key(ad.due()), ad.number))
}

fn first_due_days(ads: [Standing]) -> Map<Video, time.Date> {
  claim are_first_due_days(result, ads)

  var days = Map<Video, time.Date>()
  for done, ad in ads {
    invariant are_first_due_days(days, ads[..done])

    day = ad.due() else continue
    spec earlier = days
    for at, video in ad.lacks {
      invariant every other: Video {
        days.get(other)
          == if ad.lacks[..at].has(other) {
            min(earlier.get(other) else day, day)
          } else {
            earlier.get(other)
          }
      }

      days[video] = min(days.get(video) else day, day)
    }
  }

  days
}

export mutation start(user: User, now: Now, edit db: State, video: Video) {
  // Nobody takes over a video that another artist has started.
  claim if succeeds {
    db.maker_of(video) == user.id and ((old db).maker_of(video) else user.id) == user.id
  }

  claim db.has_same_work(old db) and db.has_same_makers(old db, video)
  claim db.differs_only_in_videos(old db, video.piece_id)

  artist = as_artist(user)
  var piece = piece_of(db, artist, video)
  if piece.progress.made.get(video.version) is some(tick) {
    fail calls.invalid("{name_of(db, tick.user_id)} has already made that.")
  }

  if piece.progress.started.get(video.version) is some(earlier) {
    if earlier.user_id == artist.id { return }
    fail calls.invalid("{name_of(db, earlier.user_id)} has already started on that.")
  }

  piece.progress.started[video.version] = Stamp { user_id: artist.id, at: now }
  db.put_piece(video.piece_id, piece)
}

// Any artist may do this, since the one who started may be away.
export mutation hand_back(user: User, edit db: State, seen: Seen<Start>) {
  claim if succeeds { db.maker_of(seen.value.video) is none }
  claim db.has_same_work(old db) and db.has_same_makers(old db, seen.value.video)
  claim db.differs_only_in_videos(old db, seen.value.video.piece_id)

  (artist, video) = (as_artist(user), seen.value.video)
  var piece = db.piece_or_refuse(artist, video.piece_id)
  stamp = piece.progress.started.swap_remove(video.version) else return
  seen.check_unchanged(Start(db, artist, video, stamp))
  db.put_piece(video.piece_id, piece)
}
