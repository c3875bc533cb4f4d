// Logging a whole class out at once.
import calls
import time { Date }
import server/backend { Tx, User }
import ./access
import ./board
import ./entries { Movement }
import ./occupancy
import ./roll { ClassId, LearnerId }
import ./state { State }

// `evening` and `named` are what the tutor's question showed, which may be out of date.
export mutation dismiss(
  user: User,
  edit db: State,
  edit tx: Tx,
  class_id: ClassId,
  evening: Date,
  named: List<LearnerId>,
) {
  pass = access.staff_pass(user, :tutor)
  _ = access.class(db, pass, class_id)
  if evening != db.clock().evening_of(tx.now) {
    fail calls.invalid("That was for another evening, so nobody has been logged out.")
  }

  in_room = occupancy.in_room(db, pass, tx.now)
  leaving = board.who_is_here(db, pass, tx.now, access.learners(db, pass))
    .filter(it => named.has(it.id) and it.class_id == class_id and not in_room.has(it))
  if leaving.is_empty() {
    fail calls.invalid("Each of those people has left, changed class or gone to the side room.")
  }

  for learner in leaving {
    moved = Movement { learner_id: learner.id, direction: :left, at: tx.now }
    _ = db.append(tx, evening, :movement(moved))
  }
}
