// What technicians and admins do to other people's accounts. A technician looks after contractors,
// and an admin after everyone, even other admins. Nobody can change their own, so an admin is
// always left.
//
// Nothing here sets a password or an address, since whoever can do that can sign in as anyone, and
// read what's private to them. People choose their own passwords, by a link that's mailed to them.
import calls
import fields
import server/backend { After, Staff, Tx, User }
import server/members
import server/password_reset
import ./account
import ./account { UserName }
import ./account_mail
import ./model/refusals { check_text }
import ./roles
import ./roles { Role }
import ./state { database, State }

// If the role went to whoever joined first, a stranger could take over a new server. If no admin
// can sign in, a new ADMIN_EMAIL adds another, who can then disable the old ones.
pub fn add_first_admin() {
  members.add_admin_from_env_with(
    "ADMIN_EMAIL",
    "ADMIN_PASSWORD",
    database,
    Role.admin.rank(),
    (draft, admin) => { draft.state.names.insert(admin.id, "Admin") },
  )
}

pub data Person {
  key id: Text,
  name: Text,
  email: Text,
  role: Role,
  is_invited: Bool,
  is_disabled: Bool,
  may_change: Bool,
}

pub Person is fields.Fields

export query list(staff: Staff) -> List<Person> {
  database.members().list().items.map(member => person_for(staff, member))
}

// Those to whom a permit can be issued.
export query contractors(staff: Staff) -> List<Person> {
  active = database.members().list().items.filter(account.is_active_contractor)
  active.map(member => person_for(staff, member)).sorted_by(person => person.name)
}

fn person_for(staff: Staff, member: members.Member) -> Person {
  role = roles.with_rank(member.role)
  Person {
    id: member.id,
    name: account.name_of(database.state(), member.id),
    email: member.name,
    role,
    is_invited: member.invited,
    is_disabled: member.disabled,
    may_change: state.roles_managed_by(User.of_staff(staff)).has(role) and member.id != staff.id,
  }
}

// Adds a member, and mails them a link. Until they've used it, inviting them again sends a new one.
// Checking the mail settings needs a port, which a transaction can't use. So this returns `After`,
// and Invitation's `save` is the transaction.
export mutation invite(_: Staff, name: UserName, email: Text, role: Role) -> After<Invitation, ()> {
  account_mail.check_can_send()
  After(Invitation { name, email, role })
}

data Invitation { name: UserName, email: Text, role: Role }

Invitation is backend.Change {
  fn save(self, staff: Staff, edit db: State, edit tx: Tx) {
    state.check_manages(User.of_staff(staff), @role)
    if tx.members.by_name(@email) is some(known) { check_manages(staff, tx, known.id) }
    check_text(@name, "name")
    member = password_reset.invite(edit tx, @email, members.as_staff(staff), database)
    members.set_role(edit tx, member.id, @role.rank(), members.as_staff(staff), database)
    db.check_may_take_role(staff, member.id, @role)
    db.names.put(member.id, @name)
  }
}

// Removes someone who hasn't accepted, which ends their link and frees their address.
export mutation withdraw(staff: Staff, edit db: State, edit tx: Tx, id: Text) {
  check_manages(staff, tx, id)
  members.withdraw_invitation(edit tx, id, members.as_staff(staff), database)
  db.check_holds_no_permit(staff, id)
  db.names.remove(id)
}

export mutation set_role(staff: Staff, edit db: State, edit tx: Tx, id: Text, role: Role) {
  state.check_is_admin(User.of_staff(staff))
  members.set_role(edit tx, id, role.rank(), members.as_staff(staff), database)
  db.check_may_take_role(staff, id, role)
}

// For someone who has left. They're signed out and can't sign in, and their rows stay.
export mutation set_disabled(
  staff: Staff,
  edit _db: State,
  edit tx: Tx,
  id: Text,
  is_disabled: Bool,
) {
  check_manages(staff, tx, id)
  if is_disabled {
    members.disable(edit tx, id, members.as_staff(staff), database)
  } else {
    members.enable(edit tx, id, members.as_staff(staff), database)
  }
}

// By rank alone, a technician could also disable a reviewer or an inspector.
fn check_manages(staff: Staff, tx: Tx, id: Str) {
  member = tx.members.get(id) else fail calls.not_found("That account has been removed.")
  state.check_manages(User.of_staff(staff), roles.with_rank(member.role))
}
