// Setting aside the orders of someone who has left, and bringing them back.
part of people

// `leaving_ads` is how many open ads would leave the lists if this person's orders were set aside.
pub data Departure { id: Text, leaving_ads: Int }

export query departure(staff: Staff, db: State, id: Text) -> Departure {
  var after = copy db

  // allow(lost-edit): This only asks what would happen.
  after.put_set_aside(id, true)
  departure_between(db, after, as_admin(staff), id)
}

fn departure_between(before: State, after: State, admin: Viewer, id: Str) -> Departure {
  Departure { id, leaving_ads: before.count_open(admin) - after.count_open(admin) }
}

export mutation set_aside(staff: Staff, edit db: State, edit tx: Tx, seen: Seen<Departure>) {
  claim if succeeds { db.is_set_aside(seen.value.id) }
  claim db.differs_only_in_setting_aside(old db, seen.value.id)

  // Just as many open ads leave the lists as the admin was told.
  claim if succeeds and not (old db).is_set_aside(seen.value.id) {
    db.open_count() == (old db).open_count() - seen.value.leaving_ads
  }

  (admin, id) = (as_admin(staff), seen.value.id)
  member = tx.members.get(id) else fail calls.not_found("There's no such account.")
  if not member.disabled {
    fail calls.invalid("Only a disabled account's orders can be set aside.")
  }

  if db.has_set_aside(admin, id) { return }
  original = copy db
  db.put_set_aside(id, true)
  seen.check_unchanged(
    departure_between(original, db, admin, id),
    message: "The number of ads that would leave has changed, so nothing was set aside. Try again.",
  )
}

export mutation bring_back(staff: Staff, edit db: State, id: Text) {
  claim not db.is_set_aside(id) and db.differs_only_in_setting_aside(old db, id)

  // It's refused just if the rows that it would save raise the studio's count above its limit.
  claim succeeds == db.fits_studio_limit(old db)

  admin = as_admin(staff)
  if not db.has_set_aside(admin, id) { return }
  original = copy db
  db.put_set_aside(id, false)
  check_studio_fits(original, db, admin, "Bringing their orders back")
}
