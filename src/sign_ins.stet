// Giving a learner an account with which to see their own record.
import calls { Seen }
import server/backend { After, Staff, Tx, User }
import server/members
import server/password_reset
import ./access
import ./account_mail
import ./roles { Role }
import ./roll { Learner, LearnerId }
import ./state { database, State }

pub data SignIn { learner_id: LearnerId, email: Text, is_invited: Bool }

fn SignIn.new(learner_id: LearnerId, member: members.Member) -> SignIn {
  SignIn { learner_id, email: member.name, is_invited: member.invited }
}

fn learner_for(db: State, staff: Staff, id: LearnerId) -> Learner {
  access.learner(db, access.staff_pass(User.of_staff(staff), :coordinator), id)
}

// Whether the account's name is shown on an entry, or on the side room's session.
fn is_named(db: State, staff: Staff, account_id: Str) -> Bool {
  pass = access.staff_pass(User.of_staff(staff), :coordinator)
  db.is_author(account_id) or access.open_session(db, pass)?.starter_id == account_id
}

export query of_learner(staff: Staff, id: LearnerId) -> SignIn? {
  account_id = try learner_for(database.state(), staff, id).account_id
  SignIn(id, try database.members().get(account_id))
}

// Mails the learner a link, or a new one if they haven't used the last. If the address already has
// an account that's nobody's, this gives it to the learner instead.
export mutation invite(_: Staff, id: LearnerId, email: Text) -> After<Invitation, ()> {
  account_mail.check_can_send()
  After(Invitation { id, email })
}

data Invitation { id: LearnerId, email: Text }

Invitation is backend.Change {
  fn save(self, staff: Staff, edit db: State, edit tx: Tx) {
    learner = learner_for(db, staff, @id)
    existing = copy tx.members.by_name(@email)
    if learner.account_id is not none and learner.account_id != existing?.id {
      fail calls.invalid("{learner.name} already has a sign-in. Remove that first.")
    }

    if existing is some(taken) { check_is_free(db, taken, learner) }
    member = match existing {
      some(accepted) if not accepted.invited => accepted
      else => password_reset.invite(edit tx, @email, members.as_staff(staff), database)
    }

    if not is_named(db, staff, member.id) { db.names.put(member.id, learner.name) }
    db.put_learner(Learner { ..learner, account_id: member.id })
  }
}

fn check_is_free(db: State, member: members.Member, learner: Learner) {
  if member.role != Role.learner.rank() {
    fail calls.invalid("That address belongs to one of the staff.")
  }

  if db.learner_with_account(member.id) is some(owner) and owner != learner.id {
    fail calls.invalid("Another learner signs in with that address.")
  }
}

// For an address that was wrong. Its account can no longer see the learner's record.
export mutation remove(staff: Staff, edit db: State, edit tx: Tx, seen: Seen<SignIn>) {
  learner = learner_for(db, staff, seen.value.learner_id)
  member = copy (tx.members.get(learner.account_id else return) else return)
  seen.check_unchanged(SignIn(learner.id, member))
  db.put_learner(Learner { ..learner, account_id: none })

  // A learner who has since joined the staff keeps their account, and one who has ever logged an
  // entry keeps their name on it.
  if member.role != Role.learner.rank() { return }
  if not is_named(db, staff, member.id) { db.names.remove(member.id) }
  if member.invited {
    members.withdraw_invitation(edit tx, member.id, members.as_staff(staff), database)
  }
}
