// What quizmasters and admins do to other people's accounts. Each can change those of a lower rank,
// and admins can also demote or disable each other. Nobody can change their own, so an admin is
// always left.
//
// Nothing here sets a password or an address, since whoever can do that can sign in as anyone, and
// read what's private to them. People choose their own passwords, by a link that's mailed to them.
import server/backend { After, Staff, Tx }
import server/members
import server/password_reset
import ./account
import ./account { UserName }
import ./account_mail
import ./roles
import ./roles { Role }
import ./roster
import ./state { database, State, Status }

// If the role went to whoever joined first, a stranger could take over a new server. If no admin
// can sign in, a new ADMIN_EMAIL adds another, who can then disable the old ones.
pub fn add_first_admin() {
  members.add_admin_from_env_with(
    "ADMIN_EMAIL",
    "ADMIN_PASSWORD",
    database,
    Role.admin.rank(),
    (draft, admin) => { draft.state.names.insert(admin.id, "Admin") },
  )
}

pub data Person {
  key id: Text,
  name: Text,
  email: Text,
  role: Role,
  is_invited: Bool,
  is_disabled: Bool,
  seat: Status?,
  is_away: Bool,
  may_change: Bool,
}

export query list(staff: Staff) -> List<Person> {
  database.members().list().items.map(member => Person {
    id: member.id,
    name: account.name_of(database.state(), member.id),
    email: member.name,
    role: roles.with_rank(member.role),
    is_invited: member.invited,
    is_disabled: member.disabled,
    seat: database.state().seats.get(member.id)?.status,
    is_away: database.state().is_away(member.id),
    may_change: member.role < staff.role
      or (member.role == staff.role and staff.role >= Role.admin.rank() and member.id != staff.id),
  })
}

// Adds a member, and mails them a link. Until they've used it, inviting them again sends a new one.
// Checking the mail settings needs a port, which a transaction can't use. So this returns `After`,
// and Invitation's `save` is the transaction.
export mutation invite(_: Staff, name: UserName, email: Text, role: Role) -> After<Invitation, ()> {
  account_mail.check_can_send()
  After(Invitation { name, email, role })
}

data Invitation { name: UserName, email: Text, role: Role }

Invitation is backend.Change {
  fn save(self, staff: Staff, edit db: State, edit tx: Tx) {
    if @role is not :player { roles.check_at_least(staff.role, :admin) }
    member = password_reset.invite(edit tx, @email, members.as_staff(staff), database)
    members.set_role(edit tx, member.id, @role.rank(), members.as_staff(staff), database)
    db.names.put(member.id, @name)
    roster.seat_invitee(edit db, tx, member.id, @role)
  }
}

// Removes someone who hasn't accepted, which ends their link and frees their address.
export mutation withdraw(staff: Staff, edit db: State, edit tx: Tx, id: Text) {
  members.withdraw_invitation(edit tx, id, members.as_staff(staff), database)
  db.names.remove(id)
  db.seats.remove(id)
}

// Returns the invitations that this withdrew.
export mutation set_role(
  staff: Staff,
  edit db: State,
  edit tx: Tx,
  id: Text,
  role: Role,
) -> List<Withdrawn> {
  claim if succeeds and role is not :player { db.seats.row(id)?.status != :playing }

  roles.check_at_least(staff.role, :admin)
  demotes_admin = is_admin(tx, id) and role is not :admin
  members.set_role(edit tx, id, role.rank(), members.as_staff(staff), database)
  if tx.members.get(id)?.invited == true {
    roster.seat_invitee(edit db, tx, id, role)
  } else if role is not :player {
    roster.sit_out(edit db, id)
  }

  if demotes_admin { withdraw_staff_invitations(staff, edit db, edit tx) } else { [] }
}

// For someone who has left. They're signed out and can't sign in, and their points stay. Returns
// the invitations that this withdrew.
export mutation set_disabled(
  staff: Staff,
  edit db: State,
  edit tx: Tx,
  id: Text,
  is_disabled: Bool,
) -> List<Withdrawn> {
  claim if succeeds and is_disabled { db.seats.row(id)?.status != :playing }

  if not is_disabled {
    members.enable(edit tx, id, members.as_staff(staff), database)
    return []
  }

  members.disable(edit tx, id, members.as_staff(staff), database)
  roster.sit_out(edit db, id)
  if is_admin(tx, id) { withdraw_staff_invitations(staff, edit db, edit tx) } else { [] }
}

// An invitee doesn't count, since they've had no powers to use.
fn is_admin(tx: Tx, id: Str) -> Bool {
  tx.members.get(id) is some(member) and member.role >= Role.admin.rank() and not member.invited
}

pub data Withdrawn { name: Text, email: Text, role: Role }

// An admin who is removed could have sent any of these to themselves, or raised its role. One that
// has expired or is disabled goes too, since it still holds its role.
fn withdraw_staff_invitations(staff: Staff, edit db: State, edit tx: Tx) -> List<Withdrawn> {
  claim every id: Text {
    db.seats.row(id) is none or db.seats.row(id) == (old db).seats.row(id)
  }

  invitees = tx.members.list().items.filter(it => it.invited and roles.is_quizmaster(it.role))
  withdrawn = invitees.map(member => Withdrawn {
    name: account.name_of(db, member.id),
    email: member.name,
    role: roles.with_rank(member.role),
  })

  for member in invitees { withdraw(staff, edit db, edit tx, member.id) }
  withdrawn.sorted_by(it => it.name)
}
