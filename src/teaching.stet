// Logging which topic was taught to whom, in a lesson or a catch-up.
import calls
import time { Date }
import server/backend { Tx, User }
import ./access { StaffPass }
import ./course { TopicId }
import ./entries { Teaching }
import ./roles { Role }
import ./roll { ClassId, LearnerId }
import ./state { State }
import ./whole_log

// Returns whom to tick for a lesson that's logged late: those who were in the class that evening
// and came, unless they've withdrawn since.
export query who_came(user: User, db: State, class_id: ClassId, evening: Date) -> List<LearnerId> {
  claim succeeds == (user.role >= Role.tutor.rank())
  claim if succeeds and db.is_valid() {
    every id: LearnerId {
      result.has(id)
        == (db.learner_at(id) is some(learner)
          and learner.class_id is not none
          and learner.class_on(evening) == class_id
          and whole_log.came(db, id, evening))
    }
  }

  pass = access.staff_pass(user, :tutor)
  came = everyone_who_came(db, pass, evening)
  access.learners(db, pass)
    .filter(it => it.class_id is not none and it.class_on(evening) == class_id and came.has(it.id))
    .map(it => it.id)
}

fn everyone_who_came(db: State, pass: StaffPass, evening: Date) -> Set<LearnerId> {
  claim if db.is_valid() {
    every id: LearnerId { result.has(id) == whole_log.came(db, id, evening) }
  }

  signs = access.standing_on(db, pass, evening).filter(it => not it.event.is_departure())
  ids = signs.flat_map(it => it.event.learner_ids())
  prove every id: LearnerId {
    ids.has(id) == any it in signs { whole_log.shows_coming(it, id) }
  }

  Set.of(ids)
}

// The evening may be an earlier one, for a lesson that nobody logged at the time. Some of the
// learners may have sat in from other classes.
export mutation log_lesson(
  user: User,
  edit db: State,
  edit tx: Tx,
  class_id: ClassId,
  topic_id: TopicId,
  learner_ids: List<LearnerId>,
  evening: Date? = none,
) -> Int {
  pass = access.staff_pass(user, :tutor)
  log(edit db, tx, pass, evening, Teaching { topic_id, class_id, learner_ids })
}

// The evening is the one on which the form was opened, which may have ended since.
export mutation log_catch_up(
  user: User,
  edit db: State,
  edit tx: Tx,
  topic_id: TopicId,
  learner_ids: List<LearnerId>,
  evening: Date? = none,
) -> Int {
  // Those gaps go dark.
  claim if succeeds and (old db).is_valid() {
    every id in learner_ids { whole_log.has_received(db, id, topic_id) }
  }

  pass = access.staff_pass(user, :volunteer)
  log(edit db, tx, pass, evening, Teaching { topic_id, class_id: none, learner_ids })
}

pub fn log(
  edit db: State,
  tx: Tx,
  pass: StaffPass,
  chosen_evening: Date?,
  taught: Teaching,
) -> Int {
  evening = chosen_evening else db.clock().evening_of(tx.now)
  check_valid(db, pass, tx.now, evening, taught)
  db.append(tx, evening, :teaching(taught))
}

pub fn check_valid(db: State, pass: StaffPass, now: Moment, evening: Date, taught: Teaching) {
  // The date comes first, since the form ticks nobody for one that's wrong.
  if evening < entries.earliest_evening {
    fail calls.invalid("That evening is before {entries.earliest_evening.year}. Check the year.")
  }

  if db.is_in_future(evening, :teaching(taught), now) {
    fail calls.invalid("That evening hasn't come yet.")
  }

  if taught.learner_ids.is_empty() {
    fail calls.invalid("Choose at least one person who was taught.")
  }

  if Set.of(taught.learner_ids).size < taught.learner_ids.size {
    fail calls.invalid("Someone is listed twice.")
  }

  _ = access.topic(db, pass, taught.topic_id)
  if taught.class_id is some(class_id) { _ = access.class(db, pass, class_id) }
  for learner_id in taught.learner_ids { _ = access.learner(db, pass, learner_id) }
}

export mutation choose_next_lesson(
  user: User,
  edit db: State,
  class_id: ClassId,
  topic_id: TopicId,
) {
  pass = access.staff_pass(user, :tutor)
  (class, topic) = (access.class(db, pass, class_id), access.topic(db, pass, topic_id))
  if access.progress(db, pass).has_covered(class_id, topic_id) {
    fail calls.invalid("{class.name} has already covered {topic.title}.")
  }

  db.plans.put(class_id, topic_id)
}
