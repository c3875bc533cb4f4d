// Logging a whole class out at once, and taking that back.
import calls
import time { Date }
import server/backend { Tx, User }
import ./access { StaffPass }
import ./building
import ./entries { Correction, Entry, Event, Movement }
import ./occupancy
import ./roll { ClassId, Learner, LearnerId }
import ./saved_dismissal { Dismissal, DismissalId }
import ./state { State }
import ./whole_log { has_same_gaps, is_added, only_adds }

// `evening` and `named` are what the tutor's question showed, which may be out of date.
export mutation dismiss(
  user: User,
  edit db: State,
  edit tx: Tx,
  class_id: ClassId,
  evening: Date,
  named: List<LearnerId>,
) -> DismissalId {
  claim if succeeds { evening == (old db).clock().evening_of(tx.now) }

  // It logs only departures, and nobody's who isn't here, named, in the class and out of the room.
  claim if succeeds and (old db).is_valid() {
    every it: Entry {
      if is_added(old db, db, it) {
        any id in named {
          is_departure_of(it, id, evening, tx.now)
            and whole_log.is_in_building(old db, tx.now, id)
            and is_unseated_member(old db, tx.now, id, class_id)
        }
      }
    }
  }

  // It leaves out none of those people.
  claim if succeeds and (old db).is_valid() {
    every id in named {
      if whole_log.has_arrived_since_leaving(old db, tx.now, id)
          and is_unseated_member(old db, tx.now, id, class_id) {
        any it: Entry {
          is_added(old db, db, it) and is_departure_of(it, id, evening, tx.now)
        }
      }
    }
  }

  // What's kept for Undo is just the entries that it logged.
  claim if succeeds {
    db.dismissal_of(class_id) is some(last)
      and last.id == result
      and (last.evening, last.at) == (evening, tx.now)
      and not last.is_undone
      and every it: Entry {
        is_added(old db, db, it) == (whole_log.has_entry(db, it) and last.departures.has(it.number))
      }
  }

  claim if succeeds and (old db).is_valid() { has_same_gaps(old db, db) }

  spec before = db
  pass = access.staff_pass(user, :tutor)
  _ = access.class(db, pass, class_id)
  if evening != db.clock().evening_of(tx.now) {
    fail calls.invalid("That was for another evening, so nobody has been logged out.")
  }

  leaving = who_is_in_classroom(db, pass, tx.now, class_id).filter(id => named.has(id))
  if leaving.is_empty() {
    fail calls.invalid("Each of those people has left, changed class or gone to the side room.")
  }

  departures = log_departures(edit db, tx, evening, leaving)
  id = DismissalId(db.new_id())
  db.put_dismissal(class_id, Dismissal { id, evening, at: tx.now, departures })
  proof whole_log.new_movements_change_no_gap(before, db)
  id
}

spec fn is_departure_of(entry: Entry, id: LearnerId, evening: Date, at: Moment) -> Bool {
  entry.event == :movement(Movement { learner_id: id, direction: :left, at })
    and entry.evening == evening
    and entry.correction is none
}

// Whether they belong to the class, and have no seat in a session that's running. They may not be
// here at all.
spec fn is_unseated_member(db: State, now: Moment, id: LearnerId, class_id: ClassId) -> Bool {
  db.learner_at(id)?.class_id == class_id
    and not (db.session() is some(it) and it.is_tonights(db.clock(), now) and it.has_seat(id))
}

// Returns those of the class who are here, and aren't in the side room.
fn who_is_in_classroom(
  db: State,
  pass: StaffPass,
  now: Moment,
  class_id: ClassId,
) -> List<LearnerId> {
  claim if db.is_valid() {
    every id in result {
      whole_log.is_in_building(db, now, id) and is_unseated_member(db, now, id, class_id)
    }
  }

  claim if db.is_valid() {
    every id: LearnerId {
      if whole_log.has_arrived_since_leaving(db, now, id)
          and is_unseated_member(db, now, id, class_id) {
        result.has(id)
      }
    }
  }

  in_room = occupancy.in_room(db, pass, now)
  here = building.who_is_here(db, pass, now, access.learners(db, pass))
  here.filter(it => it.class_id == class_id and not in_room.has(it)).map(it => it.id)
}

// Returns the numbers of their entries.
fn log_departures(edit db: State, tx: Tx, evening: Date, ids: [LearnerId]) -> List<Int> {
  claim only_adds(old db, db)
  claim every it: Entry {
    is_added(old db, db, it) == (whole_log.has_entry(db, it) and result.has(it.number))
  }

  claim every it: Entry {
    if is_added(old db, db, it) {
      any id in ids { is_departure_of(it, id, evening, tx.now) }
    }
  }

  claim every id in ids {
    any it: Entry {
      is_added(old db, db, it) and is_departure_of(it, id, evening, tx.now)
    }
  }

  spec before = db
  var numbers = List<Int>()
  for done, learner_id in ids {
    invariant only_adds(before, db) and numbers.size == done
    invariant every number: Int {
      numbers.has(number) == (before.log.row(number) is none and db.log.row(number) is not none)
    }

    invariant every at, number in numbers {
      db.entry_at(number) is some(it)
        and it.number == number
        and it.author_id == tx.user_id
        and it.logged_at == tx.now
        and is_departure_of(it, ids[at], evening, tx.now)
    }

    moved = Movement { learner_id, direction: :left, at: tx.now }
    numbers.push(db.append(tx, evening, :movement(moved)))
  }

  numbers
}

export mutation undo(user: User, edit db: State, edit tx: Tx, class_id: ClassId, id: DismissalId) {
  // It only undoes the class's last dismissal, on its own evening, and then that's undone.
  claim if succeeds {
    (old db).dismissal_of(class_id) is some(last)
      and last.id == id
      and last.evening == (old db).clock().evening_of(tx.now)
      and not last.is_undone
      and db.dismissal_of(class_id)?.is_undone == true
  }

  // It logs only strike-outs, of that dismissal's departures that haven't been corrected.
  claim if succeeds and (old db).is_valid() and (old db).dismissal_of(class_id) is some(last) {
    every it: Entry {
      if is_added(old db, db, it) {
        any original: Entry {
          is_standing_part(old db, last, original) and strikes_out(it, original)
        }
      }
    }
  }

  // It leaves none of those.
  claim if succeeds and (old db).is_valid() and (old db).dismissal_of(class_id) is some(last) {
    every it: Entry {
      if is_standing_part(old db, last, it) { whole_log.is_replaced(db, it.number) }
    }
  }

  claim if succeeds and (old db).is_valid() { has_same_gaps(old db, db) }

  pass = access.staff_pass(user, :tutor)
  last = access.dismissal_to_undo(db, pass, tx.now, class_id, id)

  // A departure that someone has corrected no longer stands, and their correction is left alone.
  standing = access.standing_on(db, pass, last.evening)
    .filter(it => it.event.is_departure() and last.departures.has(it.number))
  strike_out_all(edit db, tx, standing)
  db.put_dismissal(class_id, Dismissal { ..last, is_undone: true })
}

spec fn is_standing_part(db: State, last: Dismissal, entry: Entry) -> Bool {
  whole_log.counts(db, entry)
    and entry.event.is_departure()
    and entry.evening == last.evening
    and last.departures.has(entry.number)
}

spec fn strikes_out(entry: Entry, original: Entry) -> Bool {
  entry.is_strike_out()
    and entry.replaces() == original.number
    and entry.event == original.event
    and entry.evening == original.evening
}

const undo_reason = "The dismissal was undone"

fn strike_out_all(edit db: State, tx: Tx, originals: [Entry]) {
  spec before = db
  for done, original in originals {
    invariant only_adds(before, db)
    invariant every number: Int {
      if before.log.row(number) is none and db.log.row(number) is not none {
        db.entry_at(number) is some(it)
          and it.number == number
          and it.author_id == tx.user_id
          and it.logged_at == tx.now
          and any other in originals { strikes_out(it, other) }
      }
    }

    invariant every it in originals[..done] { whole_log.is_replaced(db, it.number) }

    correction = Correction { replaces: original.number, reason: undo_reason, is_strike_out: true }
    _ = db.append(tx, original.evening, original.event, correction)
  }
}
