// Plays generated changes to one address, which Ann, Bo and the staff all have a use for. Any of
// them may be refused, and none may do harm on the side.
import calls { Edit, Seen }
import server/scenarios
import ./helpers { Center, at_center, invite_learner }
import ./learners { LearnerDetails }
import ./logbook
import ./people { Person }
import ./roles { Role }
import ./roll { LearnerId, PersonName }
import ./sign_ins
import ./teaching

const address = "home@example.com"

table Who | first_name: Str {
  ann     | "Ann"
  bo      | "Bo"
}

type Change =
  | invite_learner(Who)
  | remove_sign_in(Who)
  | rename(Who)
  | invite_staff(Role)
  | withdraw_invitation
  | set_role(Role, gives_name: Bool)
  | rename_account

fn id_of(center: Center, who: Who) -> LearnerId { center.learner[who.first_name] }

fn details_of(center: Center, who: Who) -> LearnerDetails {
  listed = center.admin.send(Server.learners.list())
  listed.first_where(it => it.id == id_of(center, who))?.details else never
}

fn has_sign_in(center: Center, who: Who) -> Bool {
  center.admin.send(Server.sign_ins.of_learner(id_of(center, who))) is not none
}

fn its_account(center: Center) -> Person? {
  center.admin.send(Server.people.list()).first_where(it => it.email == address)
}

fn attempt(center: Center, change: Change) {
  admin = center.admin
  reply = match change {
    :invite_learner(who) => admin.post_call(Server.sign_ins.invite(id_of(center, who), address))
    :remove_sign_in(who) => {
      sign_in = admin.send(Server.sign_ins.of_learner(id_of(center, who))) else return
      admin.post_call(Server.sign_ins.remove(Seen.of(sign_in)))
    }
    :rename(who) => {
      details = details_of(center, who)
      renamed = LearnerDetails { ..details, name: PersonName.of("{details.name}a") else never }
      admin.post_call(Server.learners.update(id_of(center, who), Edit.of(details, renamed)))
    }
    :invite_staff(role) => admin.post_call(Server.people.invite("Val", address, role))
    :withdraw_invitation =>
      admin.post_call(Server.people.withdraw(its_account(center)?.id else return))
    :set_role(role, gives_name) => {
      account = its_account(center) else return
      name: PersonName? = if gives_name { account.given_name else "Val" } else { none }
      admin.post_call(Server.people.set_role(account.id, role, name))
    }
    :rename_account => {
      account = its_account(center) else return
      renamed = PersonName.of("{account.name}z")
      admin.post_call(Server.people.rename(account.id, Edit.of(account.given_name, renamed)))
    }
  }

  expect reply.status() < 500
}

fn is_only_a_learners(center: Center) -> Bool {
  its_account(center)?.role == :learner and Who.all.any(it => has_sign_in(center, it))
}

test "a learner's sign-in only joins the staff by being given a role" (changes: [Change; 8])
    with scenarios {
  set_time_limit(5m)
  at_center(center => {
    attempt(center, :invite_learner(:ann))
    for change in changes {
      (was_learners, before) = (is_only_a_learners(center), its_account(center))
      attempt(center, change)
      role = its_account(center)?.role else continue
      if change is :set_role(given, gives_name) {
        is_allowed = given == :learner or gives_name or before?.given_name is not none
        expect role == if is_allowed { some(given) } else { before?.role }
      } else if was_learners {
        expect role == :learner
      }
    }
  })
}

test "whatever is done to an account, it's never one of the staff with no name" (
  changes: [Change; 8],
) with scenarios {
  set_time_limit(5m)
  at_center(center => {
    _ = invite_learner(center.admin, center.learner["Ann"], "home")
    if each(true, false) { attempt(center, :remove_sign_in(:ann)) }
    for change in changes {
      attempt(center, change)
      everyone = center.admin.send(Server.people.list())
      expect everyone.all(it => it.role == :learner or it.name != "Unnamed")
    }
  })
}

test "the name on an entry only changes when its author is renamed" (changes: [Change; 8])
    with scenarios {
  set_time_limit(5m)
  at_center(center => {
    // Ann helps out for one evening.
    ann = invite_learner(center.admin, center.learner["Ann"], "home")
    attempt(center, :set_role(:volunteer, false))
    _ = ann.send(Server.teaching.log_catch_up(center.topic["Money"], [center.learner["Cy"]]))
    attempt(center, :set_role(:learner, false))

    var author = "Ann"
    for change in changes {
      is_renamed = change is :rename(who)
        and has_sign_in(center, who)
        and details_of(center, who).name == author
      is_staff = its_account(center)?.role != :learner
      learners_before = center.admin.send(Server.learners.list())
      attempt(center, change)
      if change is :rename_account {
        if is_staff { author += "z" }
        expect center.admin.send(Server.learners.list()) == learners_before
      }

      if is_renamed { author = details_of(center, :ann).name }
      expect center.admin.send(Server.logbook.history(1)).line.author == author
    }
  })
}
