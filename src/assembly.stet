// Recording that an ad has been cut together, so that nobody makes it a second time.
import calls { Edit, Seen }
import server/backend { Now, User }
import ./account { name_of }
import ./catalog { Catalog }
import ./readiness { Stamp }
import ./roles
import ./state { Ad, as_artist, Assembly, State, Viewer }

pub type Location = state.Location

// `number` is the ad's.
pub data Assembled { number: Int, artist: Text, at: Moment, location: Location }

pub fn Assembled.new(db: State, number: Int, saved: Assembly) -> Assembled {
  Assembled {
    number,
    artist: name_of(db, saved.stamp.user_id),
    at: saved.stamp.at,
    location: saved.location,
  }
}

// If any is refused, none is marked. An ad that was canceled meanwhile is accepted, since the work
// has been done and someone may order it again.
export mutation mark(user: User, now: Now, edit db: State, numbers: List<Int>) {
  // An artist can mark just the ads that miss nothing and aren't assembled, and no other changes.
  claim succeeds
    == (roles.with_rank(user.role).may(:make) and every number in numbers {
      (old db).saved_ad(number) is some(ad)
        and ad.assembly is none
        and (old db).misses_nothing(ad.recipe)
    })

  claim if succeeds {
    every number: Int {
      if numbers.has(number) {
        db.saved_ad(number)?.assembly?.stamp == Stamp { user_id: user.id, at: now }
      } else {
        db.saved_ad(number) == (old db).saved_ad(number)
      }
    }
  }

  claim db.has_same_lists(old db) and db.has_same_orders(old db)

  artist = as_artist(user)
  catalog = Catalog(db, artist)
  assembly = Assembly { stamp: Stamp { user_id: artist.id, at: now } }
  original = copy db  // Each ad is judged as it was, so it does no harm to list one twice.
  for number in numbers {
    db.put_ad(number, Ad { ..ready_ad(original, artist, catalog, number), assembly })
  }
}

fn ready_ad(db: State, artist: Viewer, catalog: Catalog, number: Int) -> Ad {
  proved require catalog.is_of(db)
  claim succeeds
    == (db.saved_ad(number) is some(saved)
      and saved.assembly is none
      and db.misses_nothing(saved.recipe))

  ad = db.ad_or_refuse(artist, number)
  if ad.assembly is some(earlier) {
    fail calls.invalid("{name_of(db, earlier.stamp.user_id)} has already assembled ad #{number}.")
  }

  if catalog.lacks(ad.recipe).first() is some(video) {
    fail calls.invalid("Ad #{number} still lacks {catalog.title_of(video)}.")
  }

  ad
}

// For a mistake, or an ad that has to be cut again.
export mutation take_back(user: User, edit db: State, seen: Seen<Assembled>) {
  claim if succeeds { db.saved_ad(seen.value.number)?.assembly is none }

  // It's only ever the cut that they saw that's taken back.
  claim if succeeds and (old db).saved_ad(seen.value.number)?.assembly is some(was) {
    was.stamp.at == seen.value.at
  }

  claim db.differs_only_in_ad(old db, seen.value.number)

  number = seen.value.number
  ad = db.ad_or_refuse(as_artist(user), number)
  saved = ad.assembly else return
  seen.check_unchanged(Assembled(db, number, saved))
  db.put_ad(number, Ad { ..ad, assembly: none })
}

// `assembled_at` says which cut of the ad they mean, since it may have been reopened and cut again.
export mutation set_location(
  user: User,
  edit db: State,
  number: Int,
  assembled_at: Moment,
  change: Edit<Location>,
) -> Location {
  // The place that they gave is saved on the cut that they saw, and on no other.
  claim if succeeds {
    (old db).saved_ad(number)?.assembly is some(was)
      and was.stamp.at == assembled_at
      and result == change.over(was.location)
      and db.saved_ad(number)?.assembly == Assembly { stamp: was.stamp, location: result }
  }

  claim db.differs_only_in_ad(old db, number)

  ad = db.ad_or_refuse(as_artist(user), number)
  saved = ad.assembly else fail calls.invalid("That ad is no longer marked as assembled.")
  if saved.stamp.at != assembled_at {
    fail calls.invalid("Ad #{number} has been assembled again, so this may not be the right video.")
  }

  location = change.over(saved.location)
  db.put_ad(number, Ad { ..ad, assembly: Assembly { ..saved, location } })
  location
}
