// What admins do to other people's accounts. They can demote or disable each other, but nobody can
// change their own, so an admin is always left.
//
// Whoever can watch or disable accounts can work out whose a case is. `Staff` lets moderators in
// too, so each export refuses them before it looks at an address.
//
// Nothing here sets a password or an address, since whoever can do that can sign in as anyone, and
// read what's private to them. People choose their own passwords, by a link that's mailed to them.
import calls
import fields
import settings
import unicode
import server/backend { After, Staff, Tx }
import server/members
import server/password_reset
import ./account
import ./account { UserName }
import ./account_mail
import ./roles
import ./roles { Role }
import ./state { database, State }

// If the role went to whoever joined first, a stranger could take over a new server. If no admin
// can sign in, a new ADMIN_EMAIL adds another, who can then disable the old ones.
pub fn add_first_admin() {
  // Once there are accounts, the call below only logs a warning if it can't add the admin.
  email = settings.text("ADMIN_EMAIL") else ""
  if not email.bytes.is_ascii() and database.members().by_name(email) is none {
    fail settings.invalid("ADMIN_EMAIL", account.ascii_only)
  }

  members.add_admin_from_env_with(
    "ADMIN_EMAIL",
    "ADMIN_PASSWORD",
    database,
    Role.admin.rank(),
    (draft, admin) => { draft.state.names.insert(admin.id, "Admin") },
  )
}

// An account's id tells when it was made, which is often the day that a nameless case was last
// confirmed. So admins know people by their addresses, and get them in that order.
pub data Person {
  key email: Text,
  name: Text,
  role: Role,
  is_invited: Bool,
  is_disabled: Bool,
  may_change: Bool,
}

pub Person is fields.Fields

export query list(staff: Staff) -> List<Person> {
  claim if succeeds { staff.role >= Role.admin.rank() }

  roles.check_at_least(staff.role, :admin)
  everyone = database.members().list().items.sorted_by(member => unicode.lower(member.name))
  everyone.map(member => Person {
    email: member.name,
    name: account.name_of(database.state(), member.id),
    role: roles.with_rank(member.role),
    is_invited: member.invited,
    is_disabled: member.disabled,
    may_change: member.id != staff.id,
  })
}

// Adds a member, and mails them a link. Until they've used it, inviting them again sends a new one.
// Checking the mail settings needs a port, which a transaction can't use. So this returns `After`,
// and Invitation's `save` is the transaction.
export mutation invite(_: Staff, name: UserName, email: Text, role: Role) -> After<Invitation, ()> {
  account_mail.check_can_send()
  After(Invitation { name, email, role })
}

data Invitation { name: UserName, email: Text, role: Role }

Invitation is backend.Change {
  fn save(self, staff: Staff, edit db: State, edit tx: Tx) {
    roles.check_at_least(staff.role, :admin)
    account.check_new_address(@email)
    member = password_reset.invite(edit tx, @email, members.as_staff(staff), database)
    members.set_role(edit tx, member.id, @role.rank(), members.as_staff(staff), database)
    db.names.put(member.id, @name)
    db.inviters.put(member.id, staff.id)
  }
}

// Removes someone who hasn't accepted, which ends their link and frees their address.
export mutation withdraw(staff: Staff, edit db: State, edit tx: Tx, email: Text) {
  roles.check_at_least(staff.role, :admin)
  id = id_of(tx, email)
  remove_invitee(edit db, edit tx, id, members.as_staff(staff))
}

export mutation set_role(staff: Staff, edit db: State, edit tx: Tx, email: Text, role: Role) {
  roles.check_at_least(staff.role, :admin)
  id = id_of(tx, email)
  members.set_role(edit tx, id, role.rank(), members.as_staff(staff), database)
  if role is not :admin {
    withdraw_all_from(edit db, edit tx, id, members.as_staff(staff))
  }
}

// For someone who has left. They're signed out and can't sign in, and their rows stay.
export mutation set_disabled(
  staff: Staff,
  edit db: State,
  edit tx: Tx,
  email: Text,
  is_disabled: Bool,
) {
  roles.check_at_least(staff.role, :admin)
  id = id_of(tx, email)
  if is_disabled {
    members.disable(edit tx, id, members.as_staff(staff), database)
    withdraw_all_from(edit db, edit tx, id, members.as_staff(staff))
  } else {
    members.enable(edit tx, id, members.as_staff(staff), database)
  }
}

// Otherwise an admin who was removed could come back by an invitation to another address of theirs.
fn withdraw_all_from(edit db: State, edit tx: Tx, admin_id: Str, permission: members.Permission) {
  for (invitee_id, inviter_id) in db.inviters.all().to_list() {
    if inviter_id == admin_id { remove_invitee(edit db, edit tx, invitee_id, permission) }
  }
}

fn remove_invitee(edit db: State, edit tx: Tx, id: Str, permission: members.Permission) {
  members.withdraw_invitation(edit tx, id, permission, database)
  db.names.remove(id)
  db.inviters.remove(id)
}

fn id_of(tx: Tx, email: Str) -> Text {
  tx.members.by_name(email)?.id else fail calls.not_found("Nobody has that address any more.")
}
