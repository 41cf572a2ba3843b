// People's roles, and disabling their accounts. Admins can demote or disable each other, but nobody
// can change their own account, so an admin is always left.
//
// Nothing here sets a password or an address, since whoever can do that can sign in as anyone, and
// read what's private to them. People choose their own passwords, by a link that's mailed to them.
part invitations
part leavers

import calls { Seen }
import fields
import server/backend { After, Staff, Tx }
import server/members
import server/password_reset
import ./account
import ./account { UserName }
import ./account_mail
import ./capacity { check_studio_fits }
import ./roles
import ./roles { Role }
import ./state { as_admin, database, keeps_studio_limit, State, Viewer }

// If the role went to whoever joined first, a stranger could take over a new server. If no admin
// can sign in, a new ADMIN_EMAIL adds another, who can then disable the old ones.
pub fn add_first_admin() {
  members.add_admin_from_env_with(
    "ADMIN_EMAIL",
    "ADMIN_PASSWORD",
    database,
    Role.admin.rank(),
    (draft, admin) => { draft.state.names.insert(admin.id, "Admin") },
  )
}

pub data Person {
  key id: Text,
  name: Text,
  email: Text,
  role: Role,
  is_invited: Bool,
  is_disabled: Bool,
  has_orders_set_aside: Bool,
  may_change: Bool,
}

pub Person is fields.Fields

export query list(staff: Staff) -> List<Person> {
  database.members().list().items.map(member => Person {
    id: member.id,
    name: account.name_of(database.state(), member.id),
    email: member.name,
    role: roles.with_rank(member.role),
    is_invited: member.invited,
    is_disabled: member.disabled,
    has_orders_set_aside: database.state().has_set_aside(as_admin(staff), member.id),
    may_change: member.id != staff.id,
  })
}

// Returns those whose invitations this has withdrawn, as `set_disabled` does.
export mutation set_role(
  staff: Staff,
  edit db: State,
  edit tx: Tx,
  id: Text,
  role: Role,
) -> List<Guest> {
  claim db.differs_only_in_people(old db)

  guests: List<Guest> = if role is :admin {
    []
  } else {
    withdraw_invitations_of(staff, edit db, edit tx, id)
  }

  members.set_role(edit tx, id, role.rank(), members.as_staff(staff), database)
  guests
}

// For someone who has left. They're signed out and can't sign in, and their orders go on
// counting. Enabling them brings back any that were set aside.
export mutation set_disabled(
  staff: Staff,
  edit db: State,
  edit tx: Tx,
  id: Text,
  is_disabled: Bool,
) -> List<Guest> {
  claim if is_disabled { db.differs_only_in_people(old db) }
  claim if succeeds and not is_disabled { not db.is_set_aside(id) }
  claim db.differs_only_in_setting_aside(old db, id)
  claim if succeeds { keeps_studio_limit(old db, db) }

  if is_disabled {
    guests = withdraw_invitations_of(staff, edit db, edit tx, id)
    members.disable(edit tx, id, members.as_staff(staff), database)
    guests
  } else {
    members.enable(edit tx, id, members.as_staff(staff), database)
    bring_back(staff, edit db, id)
    []
  }
}
