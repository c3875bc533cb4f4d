// Logging a whole class out at once, and taking that back.
import calls
import time { Date }
import server/backend { Tx, User }
import ./access
import ./board
import ./dismissal { Dismissal, DismissalId }
import ./entries { Correction, Movement }
import ./occupancy
import ./roll { ClassId, LearnerId }
import ./state { State }

// `evening` and `named` are what the tutor's question showed, which may be out of date.
export mutation dismiss(
  user: User,
  edit db: State,
  edit tx: Tx,
  class_id: ClassId,
  evening: Date,
  named: List<LearnerId>,
) -> DismissalId {
  pass = access.staff_pass(user, :tutor)
  _ = access.class(db, pass, class_id)
  if evening != db.clock().evening_of(tx.now) {
    fail calls.invalid("That was for another evening, so nobody has been logged out.")
  }

  in_room = occupancy.in_room(db, pass, tx.now)
  leaving = board.who_is_here(db, pass, tx.now, access.learners(db, pass))
    .filter(it => named.has(it.id) and it.class_id == class_id and not in_room.has(it))
  if leaving.is_empty() {
    fail calls.invalid("Each of those people has left, changed class or gone to the side room.")
  }

  var departures = List<Int>()
  for learner in leaving {
    moved = Movement { learner_id: learner.id, direction: :left, at: tx.now }
    departures.push(db.append(tx, evening, :movement(moved)))
  }

  id = DismissalId(db.new_id())
  db.put_dismissal(class_id, Dismissal { id, evening, at: tx.now, departures })
  id
}

const undo_reason = "The dismissal was undone"

export mutation undo(user: User, edit db: State, edit tx: Tx, class_id: ClassId, id: DismissalId) {
  pass = access.staff_pass(user, :tutor)
  last = access.dismissal_to_undo(db, pass, tx.now, class_id, id)

  // A departure that someone has corrected no longer stands, and their correction is left alone.
  standing = access.standing_on(db, pass, last.evening).filter(it => last.departures.has(it.number))
  for entry in standing {
    correction = Correction { replaces: entry.number, reason: undo_reason, is_strike_out: true }
    _ = db.append(tx, entry.evening, entry.event, correction)
  }

  db.put_dismissal(class_id, Dismissal { ..last, is_undone: true })
}
