// What coordinators do to other people's accounts. They can demote or disable each other, but
// nobody can do that to their own account, so a coordinator is always left.
//
// Nothing here sets a password or an address, since whoever can do that can sign in as anyone, and
// read what's private to them. People choose their own passwords, by a link that's mailed to them.
import calls { Edit }
import fields
import server/backend { After, Staff, Tx, User }
import server/members
import server/password_reset
import ./access
import ./account
import ./account_mail
import ./roles
import ./roles { Role }
import ./roll { Learner, PersonName }
import ./state { database, State }

// If the role went to whoever joined first, a stranger could take over a new server. If no
// coordinator can sign in, a new ADMIN_EMAIL adds another, who can then disable the old ones.
pub fn add_first_coordinator() {
  members.add_admin_from_env_with(
    "ADMIN_EMAIL",
    "ADMIN_PASSWORD",
    database,
    Role.coordinator.rank(),
    (draft, admin) => { draft.state.names.insert(admin.id, "Coordinator") },
  )
}

// `name` is what's shown, even if the account has no `given_name`.
pub data Person {
  key id: Text,
  name: Text,
  given_name: PersonName?,
  email: Text,
  role: Role,
  is_invited: Bool,
  is_disabled: Bool,
  may_change: Bool,
}

pub Person is fields.Fields

export query list(staff: Staff) -> List<Person> {
  database.members().list().items.map(member => Person {
    id: member.id,
    name: account.name_of(database.state(), member.id),
    given_name: database.state().names.get(member.id),
    email: member.name,
    role: roles.with_rank(member.role),
    is_invited: member.invited,
    is_disabled: member.disabled,
    may_change: member.id != staff.id,
  })
}

// Adds a member, and mails them a link. Until they've used it, inviting them again sends a new one.
// Checking the mail settings needs a port, which a transaction can't use. So this returns `After`,
// and Invitation's `save` is the transaction.
export mutation invite(
  _: Staff,
  name: PersonName,
  email: Text,
  role: Role,
) -> After<Invitation, ()> {
  account_mail.check_can_send()
  After(Invitation { name, email, role })
}

data Invitation { name: PersonName, email: Text, role: Role }

Invitation is backend.Change {
  fn save(self, staff: Staff, edit db: State, edit tx: Tx) {
    // An open invitation can be sent again, which would give a learner's sign-in this role.
    if tx.members.by_name(@email) is some(taken)
        and taken.role == Role.learner.rank()
        and db.learner_with_account(taken.id) is not none {
      fail calls.invalid("That address belongs to a learner.")
    }

    member = password_reset.invite(edit tx, @email, members.as_staff(staff), database)
    members.set_role(edit tx, member.id, @role.rank(), members.as_staff(staff), database)
    db.names.put(member.id, @name)
  }
}

// Removes someone who hasn't accepted, which ends their link and frees their address.
export mutation withdraw(staff: Staff, edit db: State, edit tx: Tx, id: Text) {
  members.withdraw_invitation(edit tx, id, members.as_staff(staff), database)
  db.names.remove(id)
  if db.learner_with_account(id) is some(learner_id) {
    learner = access.learner(db, access.staff_pass(User.of_staff(staff), :coordinator), learner_id)
    db.put_learner(Learner { ..learner, account_id: none })
  }
}

// `name` is for an account that has none, and is joining the staff. One that was taken from a
// learner may never have been theirs, so only the coordinator can say whose it is.
export mutation set_role(
  staff: Staff,
  edit db: State,
  edit tx: Tx,
  id: Text,
  role: Role,
  name: PersonName? = none,
) {
  claim if succeeds and role != :learner { db.names.row(id) is not none }

  members.set_role(edit tx, id, role.rank(), members.as_staff(staff), database)
  if role is :learner { return }
  if db.names.get(id) is some(saved) {
    if name is some(typed) and typed != saved {
      fail calls.invalid("That account has since been named {saved}.")
    }
  } else {
    advice = "Give it one, so that the log can say who it is."
    db.names.put(id, name else fail calls.invalid("That account has no name. {advice}"))
  }
}

// An entry has only its author's id, so their earlier ones show the new name too.
export mutation rename(
  _: Staff,
  edit db: State,
  edit tx: Tx,
  id: Text,
  change: Edit<PersonName?>,
) -> PersonName? {
  // It renames no learner, and no other account.
  claim identical(db.learners, old db.learners) and db.names.differs_only_at(old db.names, id)

  member = tx.members.get(id) else fail calls.not_found("There's no such account.")
  if member.role == Role.learner.rank() {
    fail calls.invalid("That isn't one of the staff. A learner is renamed under Learners.")
  }

  name =
    change.over(db.names.get(id)) else fail calls.invalid("Enter a name of up to 60 characters.")
  db.names.put(id, name)
  name
}

// For someone who has left. They're signed out and can't sign in, and their rows stay.
export mutation set_disabled(
  staff: Staff,
  edit _db: State,
  edit tx: Tx,
  id: Text,
  is_disabled: Bool,
) {
  if is_disabled {
    members.disable(edit tx, id, members.as_staff(staff), database)
  } else {
    members.enable(edit tx, id, members.as_staff(staff), database)
  }
}
