// What staff do to other people's accounts. An assistant can invite dancers, and the rest is for
// choreographers. Nobody can change their own account, so a choreographer is always left.
//
// Nothing here sets a password or an address, since whoever can do that can sign in as anyone, and
// read what's private to them. People choose their own passwords, by a link that's mailed to them.
import calls { Edit }
import fields
import server/backend { After, Staff, Tx }
import server/members
import server/password_reset
import ./account
import ./account { UserName }
import ./account_mail
import ./casting
import ./roles
import ./roles { Role }
import ./state { database, State }

// If the role went to whoever joined first, a stranger could take over a new server. If no
// choreographer can sign in, a new ADMIN_EMAIL adds another, who can then disable the old ones.
pub fn add_first_choreographer() {
  members.add_admin_from_env_with(
    "ADMIN_EMAIL",
    "ADMIN_PASSWORD",
    database,
    Role.choreographer.rank(),
    (draft, first) => { draft.state.names.insert(first.id, "Choreographer") },
  )
}

pub data Person {
  key id: Text,
  name: UserName,
  email: Text,
  role: Role,
  is_invited: Bool,
  is_disabled: Bool,
  may_change: Bool,
}

pub Person is fields.Fields

export query list(staff: Staff) -> List<Person> {
  database.members().list().items.map(member => Person {
    id: member.id,
    name: account.name_of(database.state(), member.id),
    email: member.name,
    role: roles.with_rank(member.role),
    is_invited: member.invited,
    is_disabled: member.disabled,
    may_change: roles.is_choreographer(staff.role) and member.id != staff.id,
  })
}

// Adds a member, and mails them a link. Until they've used it, inviting them again sends a new one.
// Checking the mail settings needs a port, which a transaction can't use. So this returns `After`,
// and Invitation's `save` is the transaction.
export mutation invite(_: Staff, name: UserName, email: Text, role: Role) -> After<Invitation, ()> {
  account_mail.check_can_send()
  After(Invitation { name, email, role })
}

data Invitation { name: UserName, email: Text, role: Role }

Invitation is backend.Change {
  fn save(self, staff: Staff, edit db: State, edit tx: Tx) {
    if @role is not :dancer { roles.check_choreographer(staff.role) }
    member = password_reset.invite(edit tx, @email, members.as_staff(staff), database)
    members.set_role(edit tx, member.id, @role.rank(), members.as_staff(staff), database)
    if db.names.get(member.id) is some(saved) {
      if saved == @name { return }
      if not roles.is_choreographer(staff.role) {
        fail calls.invalid(
          "That address was invited as {saved}. Only the choreographer can change a name."
        )
      }
    }

    db.names.put(member.id, @name)
  }
}

// Removes someone who hasn't accepted, which ends their link and frees their address.
export mutation withdraw(staff: Staff, edit db: State, edit tx: Tx, id: Text) {
  roles.check_choreographer(staff.role)
  members.withdraw_invitation(edit tx, id, members.as_staff(staff), database)
  db.names.remove(id)
  casting.release_everywhere(edit db, id)
}

// People can't rename themselves, since sign-offs are shown under these names.
export mutation rename(staff: Staff, edit db: State, id: Text, edited: Edit<UserName>) -> UserName {
  roles.check_choreographer(staff.role)
  saved = db.names.get(id) else fail calls.not_found("There's no such account.")
  name = edited.over(saved)
  db.names.put(id, name)
  name
}

export mutation set_role(staff: Staff, edit _db: State, edit tx: Tx, id: Text, role: Role) {
  roles.check_choreographer(staff.role)
  members.set_role(edit tx, id, role.rank(), members.as_staff(staff), database)
}

// For someone who has left. They're signed out and taken out of every cast.
export mutation set_disabled(
  staff: Staff,
  edit db: State,
  edit tx: Tx,
  id: Text,
  is_disabled: Bool,
) {
  roles.check_choreographer(staff.role)
  if is_disabled {
    members.disable(edit tx, id, members.as_staff(staff), database)
    casting.release_everywhere(edit db, id)
  } else {
    members.enable(edit tx, id, members.as_staff(staff), database)
  }
}
