// Plays generated changes to one address, which Ann, Bo and the staff all have a use for. Any of
// them may be refused, and none may do harm on the side.
import calls { Seen }
import server/scenarios
import ./helpers { Center, at_center }
import ./people { Person }
import ./roles { Role }
import ./roll { LearnerId }
import ./sign_ins

const address = "home@example.com"

table Who | first_name: Str {
  ann     | "Ann"
  bo      | "Bo"
}

type Change =
  | invite_learner(Who)
  | remove_sign_in(Who)
  | invite_staff(Role)
  | withdraw_invitation
  | set_role(Role)

fn id_of(center: Center, who: Who) -> LearnerId { center.learner[who.first_name] }

fn its_account(center: Center) -> Person? {
  center.admin.send(Server.people.list()).first_where(it => it.email == address)
}

fn attempt(center: Center, change: Change) {
  admin = center.admin
  reply = match change {
    :invite_learner(who) => admin.post_call(Server.sign_ins.invite(id_of(center, who), address))
    :remove_sign_in(who) => {
      sign_in = admin.send(Server.sign_ins.of_learner(id_of(center, who))) else return
      admin.post_call(Server.sign_ins.remove(Seen.of(sign_in)))
    }
    :invite_staff(role) => admin.post_call(Server.people.invite("Val", address, role))
    :withdraw_invitation =>
      admin.post_call(Server.people.withdraw(its_account(center)?.id else return))
    :set_role(role) =>
      admin.post_call(Server.people.set_role(its_account(center)?.id else return, role))
  }

  expect reply.status() < 500
}

fn is_only_a_learners(center: Center) -> Bool {
  its_account(center)?.role == :learner
    and Who.all.any(
      it => center.admin.send(Server.sign_ins.of_learner(id_of(center, it))) is not none
    )
}

test "a learner's sign-in only joins the staff by being given a role" (changes: [Change; 8])
    with scenarios {
  set_time_limit(5m)
  at_center(center => {
    attempt(center, :invite_learner(:ann))
    for change in changes {
      was_learners = is_only_a_learners(center)
      attempt(center, change)
      role = its_account(center)?.role else continue
      if change is :set_role(given) {
        expect role == given
      } else if was_learners {
        expect role == :learner
      }
    }
  })
}
