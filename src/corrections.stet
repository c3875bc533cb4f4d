// Putting the log right. Each of these adds an entry that replaces an earlier one, and returns its
// number. An entry never changes, so its number says exactly what the caller was looking at.
import calls
import time { Date, TimeOfDay }
import server/backend { Tx, User }
import ./access
import ./building
import ./center_clock { CenterClock }
import ./course { TopicId }
import ./entries { Correction, Direction, Entry, Event, Movement, Reason, Teaching }
import ./roll { ClassId, LearnerId }
import ./state { State }
import ./teaching
import ./whole_log

pub data MovementFacts { learner_id: LearnerId, direction: Direction, time: TimeOfDay }

pub data TeachingFacts {
  evening: Date,
  topic_id: TopicId,
  class_id: ClassId?,
  learner_ids: List<LearnerId>,
}

spec fn is_first_correction(before: State, after: State, original: Int, added: Int) -> Bool {
  not whole_log.is_replaced(before, original)
    and after.entry_at(added) is some(it)
    and it.replaces() == original
}

export mutation strike_out(
  user: User,
  edit db: State,
  edit tx: Tx,
  number: Int,
  reason: Reason,
) -> Int {
  claim if succeeds and (old db).is_valid() { is_first_correction(old db, db, number, result) }

  original = access.entry_to_correct(db, access.staff_pass(user, :volunteer), number)
  if original.is_strike_out() { fail calls.invalid("That has already been struck out.") }
  db.append(tx, original.evening, original.event, Correction {
    replaces: number,
    reason,
    is_strike_out: true,
  })
}

export mutation correct_movement(
  user: User,
  edit db: State,
  edit tx: Tx,
  number: Int,
  facts: MovementFacts,
  reason: Reason,
) -> Int {
  claim if succeeds and (old db).is_valid() { is_first_correction(old db, db, number, result) }

  pass = access.staff_pass(user, :tutor)
  original = access.entry_to_correct(db, pass, number)
  :movement(logged) =
    original.event else fail calls.invalid("That isn't an arrival or a departure.")
  learner = access.learner(db, pass, facts.learner_id)

  at = retimed(db.clock(), logged.at, facts.time)
  if at > tx.now { fail calls.invalid("That time hasn't come yet.") }

  moved = Movement { learner_id: learner.id, direction: facts.direction, at }
  is_only_time = moved == Movement { ..logged, at } and not original.is_strike_out()
  had_left = building.last_direction(db, pass, tx.now, learner.id) == :left
  added = supersede(edit db, tx, original, original.evening, :movement(moved), reason)

  // This asks the corrected log, which isn't saved if the call fails.
  is_in = building.last_direction(db, pass, tx.now, learner.id) == :arrived
  if is_only_time and had_left and is_in {
    advice = "Check the other time, or press Back in if they're really here."
    fail calls.invalid("That would put {learner.name} back in the building. {advice}")
  }

  added
}

// A form shows only the minute, but the seconds decide which movement came last. So this returns
// the instant in that minute that's nearest to the logged one, which passes no other movement in
// it.
fn retimed(clock: CenterClock, logged: Moment, shown: TimeOfDay) -> Moment {
  minute = TimeOfDay { ..shown, second: 0, ms: 0 }
  if minute == clock.time_of(logged) { return logged }

  // The entry's own date may be a day out, if the time zone has changed since.
  start = clock.moment_of(clock.evening_of(logged), minute)
  if start > logged { start } else { start + 1m - 1ms }
}

export mutation correct_teaching(
  user: User,
  edit db: State,
  edit tx: Tx,
  number: Int,
  facts: TeachingFacts,
  reason: Reason,
) -> Int {
  claim if succeeds and (old db).is_valid() { is_first_correction(old db, db, number, result) }

  TeachingFacts { evening, topic_id, class_id, learner_ids } = facts
  pass = access.staff_pass(user, if class_id is none { :volunteer } else { :tutor })
  original = access.entry_to_correct(db, pass, number)
  if original.event is not :teaching(_) { fail calls.invalid("That isn't a lesson or a catch-up.") }

  taught = Teaching { topic_id, class_id, learner_ids }
  teaching.check_valid(db, pass, tx.now, evening, taught)
  supersede(edit db, tx, original, evening, :teaching(taught), reason)
}

fn supersede(
  edit db: State,
  tx: Tx,
  original: Entry,
  evening: Date,
  event: Event,
  reason: Reason,
) -> Int {
  // Repeating what a strike-out says puts the event back.
  if evening == original.evening
      and says_the_same(event, original.event)
      and not original.is_strike_out() {
    fail calls.invalid("That's what the entry already says.")
  }

  db.append(tx, evening, event, Correction {
    replaces: original.number,
    reason,
    is_strike_out: false,
  })
}

fn says_the_same(one: Event, other: Event) -> Bool {
  (:teaching(first), :teaching(second)) = (one, other) else return one == other
  Teaching { ..first, learner_ids: first.learner_ids.sorted() }
    == Teaching { ..second, learner_ids: second.learner_ids.sorted() }
}
