// What admins do to other people's accounts. They can demote or disable each other, but nobody can
// change their own account, so an admin is always left.
//
// Nothing here sets a password or an address, since whoever can do that can sign in as anyone, and
// read what's private to them. People choose their own passwords, by a link that's mailed to them.
import calls { Seen }
import fields
import server/backend { After, Staff, Tx }
import server/members
import server/password_reset
import ./account
import ./account { UserName }
import ./account_mail
import ./capacity { check_studio_fits }
import ./roles
import ./roles { Role }
import ./state { as_admin, database, keeps_studio_limit, State, Viewer }

// If the role went to whoever joined first, a stranger could take over a new server. If no admin
// can sign in, a new ADMIN_EMAIL adds another, who can then disable the old ones.
pub fn add_first_admin() {
  members.add_admin_from_env_with(
    "ADMIN_EMAIL",
    "ADMIN_PASSWORD",
    database,
    Role.admin.rank(),
    (draft, admin) => { draft.state.names.insert(admin.id, "Admin") },
  )
}

pub data Person {
  key id: Text,
  name: Text,
  email: Text,
  role: Role,
  is_invited: Bool,
  is_disabled: Bool,
  has_orders_set_aside: Bool,
  may_change: Bool,
}

pub Person is fields.Fields

export query list(staff: Staff) -> List<Person> {
  database.members().list().items.map(member => Person {
    id: member.id,
    name: account.name_of(database.state(), member.id),
    email: member.name,
    role: roles.with_rank(member.role),
    is_invited: member.invited,
    is_disabled: member.disabled,
    has_orders_set_aside: database.state().has_set_aside(as_admin(staff), member.id),
    may_change: member.id != staff.id,
  })
}

// Adds a member, and mails them a link. Until they've used it, inviting them again sends a new one.
// Checking the mail settings needs a port, which a transaction can't use. So this returns `After`,
// and Invitation's `save` is the transaction.
export mutation invite(_: Staff, name: UserName, email: Text, role: Role) -> After<Invitation, ()> {
  account_mail.check_can_send()
  After(Invitation { name, email, role })
}

data Invitation { name: UserName, email: Text, role: Role }

Invitation is backend.Change {
  fn save(self, staff: Staff, edit db: State, edit tx: Tx) {
    member = password_reset.invite(edit tx, @email, members.as_staff(staff), database)
    members.set_role(edit tx, member.id, @role.rank(), members.as_staff(staff), database)
    db.names.put(member.id, @name)
    db.senders.put(member.id, staff.id)
  }
}

export mutation withdraw(staff: Staff, edit db: State, edit tx: Tx, id: Text) {
  claim if succeeds { db.open_count() <= max(40_000, (old db).open_count()) }

  remove_guest(staff, edit db, edit tx, id)
  bring_back(staff, edit db, id)  // They have no orders, so this only removes their row.
}

// Removes someone who hasn't accepted, which ends their link and frees their address.
fn remove_guest(staff: Staff, edit db: State, edit tx: Tx, id: Str) {
  claim db.differs_only_in_people(old db)

  members.withdraw_invitation(edit tx, id, members.as_staff(staff), database)
  db.names.remove(id)
  db.senders.remove(id)
}

// Someone whose invitation has been withdrawn.
pub data Guest { name: Text, email: Text }

// Call this before an admin is disabled or given another role, or they could come back through an
// address that they had invited. An invitation with no sender counts as every admin's.
fn withdraw_invitations_of(staff: Staff, edit db: State, edit tx: Tx, id: Str) -> List<Guest> {
  claim db.differs_only_in_people(old db)

  sender = tx.members.get(id) else return []
  if roles.with_rank(sender.role) is not :admin or sender.invited { return [] }
  var guests = List<Guest>()
  for member in tx.members.list().items {
    if not member.invited or (db.senders.get(member.id) else id) != id { continue }
    guests.push(Guest { name: account.name_of(db, member.id), email: member.name })
    remove_guest(staff, edit db, edit tx, member.id)
  }

  guests
}

// Returns those whose invitations this has withdrawn, as `set_disabled` does.
export mutation set_role(
  staff: Staff,
  edit db: State,
  edit tx: Tx,
  id: Text,
  role: Role,
) -> List<Guest> {
  claim db.differs_only_in_people(old db)

  guests: List<Guest> = if role is :admin {
    []
  } else {
    withdraw_invitations_of(staff, edit db, edit tx, id)
  }

  members.set_role(edit tx, id, role.rank(), members.as_staff(staff), database)
  guests
}

// For someone who has left. They're signed out and can't sign in, and their orders go on
// counting. Enabling them brings back any that were set aside.
export mutation set_disabled(
  staff: Staff,
  edit db: State,
  edit tx: Tx,
  id: Text,
  is_disabled: Bool,
) -> List<Guest> {
  claim if is_disabled { db.differs_only_in_people(old db) }
  claim if succeeds and not is_disabled { not db.is_set_aside(id) }
  claim db.differs_only_in_setting_aside(old db, id)
  claim if succeeds { keeps_studio_limit(old db, db) }

  if is_disabled {
    guests = withdraw_invitations_of(staff, edit db, edit tx, id)
    members.disable(edit tx, id, members.as_staff(staff), database)
    guests
  } else {
    members.enable(edit tx, id, members.as_staff(staff), database)
    bring_back(staff, edit db, id)
    []
  }
}

// ## The orders of someone who has left

// `leaving_ads` is how many open ads would leave the lists if this person's orders were set aside.
pub data Departure { id: Text, leaving_ads: Int }

export query departure(staff: Staff, db: State, id: Text) -> Departure {
  var after = copy db

  // allow(lost-edit): This only asks what would happen.
  after.put_set_aside(id, true)
  departure_between(db, after, as_admin(staff), id)
}

fn departure_between(before: State, after: State, admin: Viewer, id: Str) -> Departure {
  Departure { id, leaving_ads: before.count_open(admin) - after.count_open(admin) }
}

export mutation set_aside(staff: Staff, edit db: State, edit tx: Tx, seen: Seen<Departure>) {
  claim if succeeds { db.is_set_aside(seen.value.id) }
  claim db.differs_only_in_setting_aside(old db, seen.value.id)

  // Just as many open ads leave the lists as the admin was told.
  claim if succeeds and not (old db).is_set_aside(seen.value.id) {
    db.open_count() == (old db).open_count() - seen.value.leaving_ads
  }

  (admin, id) = (as_admin(staff), seen.value.id)
  member = tx.members.get(id) else fail calls.not_found("There's no such account.")
  if not member.disabled {
    fail calls.invalid("Only a disabled account's orders can be set aside.")
  }

  if db.has_set_aside(admin, id) { return }
  original = copy db
  db.put_set_aside(id, true)
  seen.check_unchanged(
    departure_between(original, db, admin, id),
    message: "The number of ads that would leave has changed, so nothing was set aside. Try again.",
  )
}

export mutation bring_back(staff: Staff, edit db: State, id: Text) {
  claim not db.is_set_aside(id) and db.differs_only_in_setting_aside(old db, id)

  // It's refused just if the rows that it would save raise the studio's count above its limit.
  claim succeeds == (db.open_count() <= max(40_000, (old db).open_count()))

  admin = as_admin(staff)
  if not db.has_set_aside(admin, id) { return }
  original = copy db
  db.put_set_aside(id, false)
  check_studio_fits(original, db, admin, "Bringing their orders back")
}
