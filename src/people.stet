// What hosts do to other people's accounts. They can demote or disable each other, but nobody can
// change their own, so a host is always left.
//
// Nothing here sets a password or an address, since whoever can do that can sign in as anyone, and
// read what's private to them. People choose their own passwords, by a link that's mailed to them.
import fields
import server/backend { After, Staff, Tx }
import server/members
import server/password_reset
import ./account
import ./account { UserName }
import ./account_mail
import ./names { NewName, is_in_club }
import ./roles
import ./roles { Role }
import ./state { database, State }

// If the role went to whoever joined first, a stranger could take over a new server. If no host
// can sign in, a new ADMIN_EMAIL adds another, who can then disable the old ones.
pub fn add_first_host() {
  members.add_admin_from_env_with(
    "ADMIN_EMAIL",
    "ADMIN_PASSWORD",
    database,
    Role.host.rank(),
    (draft, host) => {
      draft.state.names.insert(host.id, names.for_new_host(draft.state, draft.tx.members, host.id))
    },
  )
}

pub data Person {
  key id: Text,
  name: Text,
  email: Text,
  role: Role,
  is_invited: Bool,
  is_disabled: Bool,
  may_change: Bool,
}

pub Person is fields.Fields

export query list(staff: Staff) -> List<Person> {
  database.members().list().items.map(member => Person {
    id: member.id,
    name: account.name_of(database.state(), member.id),
    email: member.name,
    role: roles.with_rank(member.role),
    is_invited: member.invited,
    is_disabled: member.disabled,
    may_change: member.id != staff.id,
  })
}

export query waiting_count(_: Staff) -> Int {
  database.members()
    .list().items
    .count(member => member.role == Role.newcomer.rank() and not member.disabled)
}

// Adds a reader, and mails them a link. Until they've used it, inviting them again sends a new one.
// Checking the mail settings needs a port, which a transaction can't use. So this returns `After`,
// and Invitation's `save` is the transaction.
export mutation invite(_: Staff, name: UserName, email: Text) -> After<Invitation, ()> {
  account_mail.check_can_send()
  After(Invitation { name: names.entered(name), email })
}

data Invitation { name: NewName, email: Text }

Invitation is backend.Change {
  fn save(self, staff: Staff, edit db: State, edit tx: Tx) {
    member = password_reset.invite(edit tx, @email, members.as_staff(staff), database)
    names.give(edit db, tx.members, member.id, @name)
    admit(staff, edit db, edit tx, member.id, none)
  }
}

// Removes someone who hasn't accepted, which ends their link and frees their address.
export mutation withdraw(staff: Staff, edit db: State, edit tx: Tx, id: Text) {
  members.withdraw_invitation(edit tx, id, members.as_staff(staff), database)
  db.names.remove(id)
}

// If a newcomer's name is in use by someone else, this and `set_role` refuse until they're given
// another `name`.
export mutation let_in(
  staff: Staff,
  edit db: State,
  edit tx: Tx,
  id: Text,
  name: UserName? = none,
) {
  admit(staff, edit db, edit tx, id, name)
}

// Makes a newcomer a reader, and leaves someone alone if a host has already given them a role.
fn admit(staff: Staff, edit db: State, edit tx: Tx, id: Str, name: UserName?) {
  if tx.members.get(id)?.role != Role.newcomer.rank() { return }
  give_role(staff, edit db, edit tx, id, :reader, name)
}

export mutation set_role(
  staff: Staff,
  edit db: State,
  edit tx: Tx,
  id: Text,
  role: Role,
  name: UserName? = none,
) {
  give_role(staff, edit db, edit tx, id, role, name)
}

// main.stet has a claim that no other code sets a role.
fn give_role(staff: Staff, edit db: State, edit tx: Tx, id: Str, role: Role, name: UserName?) {
  spec everyone = (old tx).members
  spec comes_in = role is not :newcomer and not is_in_club(everyone, id)

  // Whoever comes into the club has a name that nobody else is using.
  claim if succeeds and comes_in and db.names.row(id) is some(theirs) {
    not names.is_taken(db, everyone, id, theirs)
  }

  // Only they are renamed, and a name on a nomination or a ballot only if it clashed.
  claim db.names.differs_only_at(old db.names, id)
  claim db.names.row(id) == (old db).names.row(id)
    or (comes_in
      and (not names.has_taken_part(db, id)
        or any other_id: Text { names.clash(old db, everyone, id, other_id) }))

  if role is not :newcomer and not is_in_club(tx.members, id) {
    names.bring_in(edit db, tx.members, id, name.map(names.entered))
  }

  members.set_role(edit tx, id, role.rank(), members.as_staff(staff), database)
}

// For someone who has left. They're signed out and can't sign in, and their rows stay.
export mutation set_disabled(
  staff: Staff,
  edit _db: State,
  edit tx: Tx,
  id: Text,
  is_disabled: Bool,
) {
  if is_disabled {
    members.disable(edit tx, id, members.as_staff(staff), database)
  } else {
    members.enable(edit tx, id, members.as_staff(staff), database)
  }
}
