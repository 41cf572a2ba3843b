// Inviting people, and withdrawing an invitation that hasn't been accepted.
part of people

// Adds a member, and mails them a link. Until they've used it, inviting them again sends a new one.
// Checking the mail settings needs a port, which a transaction can't use. So this returns `After`,
// and Invitation's `save` is the transaction.
export mutation invite(_: Staff, name: UserName, email: Text, role: Role) -> After<Invitation, ()> {
  account_mail.check_can_send()
  After(Invitation { name, email, role })
}

data Invitation { name: UserName, email: Text, role: Role }

Invitation is backend.Change {
  fn save(self, staff: Staff, edit db: State, edit tx: Tx) {
    member = password_reset.invite(edit tx, @email, members.as_staff(staff), database)
    members.set_role(edit tx, member.id, @role.rank(), members.as_staff(staff), database)
    db.names.put(member.id, @name)
    db.senders.put(member.id, staff.id)
  }
}

export mutation withdraw(staff: Staff, edit db: State, edit tx: Tx, id: Text) {
  claim db.differs_only_in_people(old db)

  remove_guest(staff, edit db, edit tx, id)
}

// Removes someone who hasn't accepted, which ends their link and frees their address. If an admin
// had set their orders aside, that row can stay: they've never had an order, and inviting them
// again gives them a new id.
fn remove_guest(staff: Staff, edit db: State, edit tx: Tx, id: Str) {
  claim db.differs_only_in_people(old db)

  members.withdraw_invitation(edit tx, id, members.as_staff(staff), database)
  db.names.remove(id)
  db.senders.remove(id)
}

// Someone whose invitation has been withdrawn.
pub data Guest { name: Text, email: Text }

// Call this before an admin is disabled or given another role, or they could come back through an
// address that they had invited.
fn withdraw_invitations_of(staff: Staff, edit db: State, edit tx: Tx, id: Str) -> List<Guest> {
  claim db.differs_only_in_people(old db)

  sender = tx.members.get(id) else return []
  if roles.with_rank(sender.role) is not :admin or sender.invited { return [] }
  var guests = List<Guest>()
  for member in tx.members.list().items {
    if not member.invited or not counts_as_sent_by(db, member.id, id) { continue }
    guests.push(Guest { name: account.name_of(db, member.id), email: member.name })
    remove_guest(staff, edit db, edit tx, member.id)
  }

  guests
}

// An invitation from before senders were saved counts as every admin's.
fn counts_as_sent_by(db: State, guest_id: Str, admin_id: Str) -> Bool {
  sender_id = db.senders.get(guest_id) else return true
  sender_id == admin_id
}
