// The brief's rules, said of everything that's saved. A query reads only part of the log, through
// an index, so its claims use these to say that nothing that matters was left out.
import time { Date }
import ./attendance
import ./course { TopicId }
import ./entries { Direction, Entry, Movement }
import ./gaps { Progress, shows_covering, shows_receiving }
import ./presence
import ./roll { ClassId, Learner, LearnerId }
import ./state { State }

pub spec fn has_learner(db: State, learner: Learner) -> Bool {
  db.learner_at(learner.id) == learner
}

// Whether the list has each saved learner once, and nobody else.
pub spec fn is_roll(db: State, learners: [Learner]) -> Bool {
  learners.all_distinct(it => it.id)
    and every it: Learner { learners.has(it) == has_learner(db, it) }
}

pub spec fn has_entry(db: State, entry: Entry) -> Bool { db.entry_at(entry.number) == entry }

pub spec fn counts(db: State, entry: Entry) -> Bool {
  has_entry(db, entry)
    and entry.correction?.is_strike_out != true
    and not is_replaced(db, entry.number)
}

pub spec fn is_replaced(db: State, number: Int) -> Bool {
  any other: Entry {
    has_entry(db, other) and other.correction?.replaces == number
  }
}

pub spec fn has_covered(db: State, class_id: ClassId, topic_id: TopicId) -> Bool {
  any entry: Entry {
    counts(db, entry) and shows_covering(entry, class_id, topic_id)
  }
}

pub spec fn has_received(db: State, id: LearnerId, topic_id: TopicId) -> Bool {
  any entry: Entry { counts(db, entry) and shows_receiving(entry, id, topic_id) }
}

pub spec fn has_gap(db: State, learner: Learner, topic_id: TopicId) -> Bool {
  learner.class_id is some(class_id)
    and has_covered(db, class_id, topic_id)
    and not has_received(db, learner.id, topic_id)
}

// Only an arrival, a lesson or a catch-up shows that someone came. A departure never does.
pub spec fn came(db: State, id: LearnerId, evening: Date) -> Bool {
  any entry: Entry {
    counts(db, entry) and entry.evening == evening and shows_coming(entry, id)
  }
}

pub spec fn shows_coming(entry: Entry, id: LearnerId) -> Bool {
  match entry.event {
    :movement(it) => it.learner_id == id and it.direction == :arrived
    :teaching(it) => it.learner_ids.has(id)
  }
}

pub spec fn moved_tonight(db: State, now: Moment, moved: Movement) -> Bool {
  any entry: Entry {
    counts_tonight(db, now, entry) and entry.event == :movement(moved)
  }
}

// A departure needs one of tonight's arrivals before it, but may be under another date itself.
spec fn counts_tonight(db: State, now: Moment, entry: Entry) -> Bool {
  (is_tonights_movement(db, now, entry) or has_left_by(db, entry, now))
    and entry.event is :movement(moved)
    and if moved.direction == :left {
      any it: Entry {
        is_tonights_movement(db, now, it) and is_earlier_arrival(it, moved, entry.number)
      }
    }
}

pub spec fn has_left_by(db: State, entry: Entry, until: Moment) -> Bool {
  is_last_departure(db, entry) and entry.event is :movement(went) and went.at <= until
}

// Whether it's a departure that counts, and its learner didn't come back under its date.
pub spec fn is_last_departure(db: State, entry: Entry) -> Bool {
  counts(db, entry)
    and entry.event is :movement(went)
    and went.direction == :left
    and (any it: Entry { came_on(db, it, went.learner_id, entry.evening) })
    and every it: Entry {
      if came_on(db, it, went.learner_id, entry.evening) {
        is_earlier_arrival(it, went, entry.number)
      }
    }
}

spec fn came_on(db: State, entry: Entry, id: LearnerId, evening: Date) -> Bool {
  counts(db, entry) and entry.evening == evening and arrival_of(entry, id) is not none
}

spec fn is_earlier_arrival(entry: Entry, departure: Movement, number: Int) -> Bool {
  entry.event is :movement(it)
    and it.learner_id == departure.learner_id
    and it.direction == :arrived
    and (it.at < departure.at or (it.at == departure.at and entry.number < number))
}

pub spec fn is_tonights_movement(db: State, now: Moment, entry: Entry) -> Bool {
  tonight = db.clock().evening_of(now)
  counts(db, entry)
    and entry.evening == tonight
    and entry.event is :movement(moved)
    and db.clock().evening_of(moved.at) == tonight
}

// Whether `here` has each enrolled learner who is in the building once, and nobody else. It leaves
// open an arrival and a departure at the same instant, which `presence.is_here` settles.
pub spec fn are_here(db: State, now: Moment, here: [Learner]) -> Bool {
  here.all_distinct(it => it.id)
    and (every it in here {
      is_enrolled(db, it) and has_not_left_since_arriving(db, now, it.id)
    })
    and every it: Learner {
      if is_enrolled(db, it) and has_arrived_since_leaving(db, now, it.id) { here.has(it) }
    }
}

pub spec fn is_in_building(db: State, now: Moment, id: LearnerId) -> Bool {
  db.learner_at(id)?.class_id is not none and has_not_left_since_arriving(db, now, id)
}

pub spec fn is_enrolled(db: State, learner: Learner) -> Bool {
  has_learner(db, learner) and learner.class_id is not none
}

// Whether their latest movement that counts is a departure, whatever dates those were logged under.
// It doesn't read the time zone, so changing that can't undo it.
pub spec fn has_gone_home(db: State, now: Moment, id: LearnerId) -> Bool {
  any entry: Entry {
    counts(db, entry)
      and entry.event is :movement(went)
      and (went.learner_id, went.direction) == (id, Direction.left)
      and went.at <= now
      and (any it: Entry { came_on(db, it, id, entry.evening) })
      and every it: Entry {
        if counts(db, it) and arrival_of(it, id) is some(at) { at < went.at }
      }
  }
}

spec fn arrival_of(entry: Entry, id: LearnerId) -> Moment? {
  :movement(moved) = entry.event else return none
  if moved.learner_id == id and moved.direction == :arrived { moved.at } else { none }
}

pub spec fn has_not_left_since_arriving(db: State, now: Moment, id: LearnerId) -> Bool {
  not has_gone_home(db, now, id) and any arrival: Movement {
    moved_tonight(db, now, arrival)
      and arrival.learner_id == id
      and arrival.direction == :arrived
      and every it: Movement {
        if moved_tonight(db, now, it) and it.learner_id == id { it.at <= arrival.at }
      }
  }
}

pub spec fn has_arrived_since_leaving(db: State, now: Moment, id: LearnerId) -> Bool {
  any arrival: Movement {
    moved_tonight(db, now, arrival)
      and arrival.learner_id == id
      and arrival.direction == :arrived
      and every it: Movement {
        if moved_tonight(db, now, it) and it.learner_id == id and it.direction == :left {
          it.at < arrival.at
        }
      }
  }
}

// Someone who has gone home left after each of tonight's arrivals, and that counts tonight.
pub proof fn going_home_comes_last(db: State, now: Moment) {
  claim every arrival: Movement {
    if moved_tonight(db, now, arrival)
        and arrival.direction == :arrived
        and has_gone_home(db, now, arrival.learner_id) {
      any it: Movement {
        moved_tonight(db, now, it) and it.learner_id == arrival.learner_id and it.at > arrival.at
      }
    }
  }
}

// Whether `progress` is that of the saved course, plans and log.
pub spec fn is_progress(db: State, progress: Progress) -> Bool {
  progress.topics == db.topics
    and (every id: ClassId { progress.plans.get(id) == db.plans.row(id) })
    and every topic_id: TopicId {
      (every id: ClassId {
        progress.has_covered(id, topic_id) == has_covered(db, id, topic_id)
      })
        and every id: LearnerId {
          progress.has_received(id, topic_id) == has_received(db, id, topic_id)
        }
    }
}

// ## What a change does

pub spec fn is_added(before: State, after: State, entry: Entry) -> Bool {
  has_entry(after, entry) and before.log.row(entry.number) is none
}

// Whether all that has changed is that the log has more entries.
pub spec fn only_adds(before: State, after: State) -> Bool {
  after.differs_only_in_log(before) and every number: Int {
    before.log.row(number) is none or identical(after.log.row(number), before.log.row(number))
  }
}

pub spec fn has_same_gaps(before: State, after: State) -> Bool {
  identical(after.learners, before.learners) and every learner: Learner {
    every id: TopicId { has_gap(after, learner, id) == has_gap(before, learner, id) }
  }
}

pub proof fn new_movements_change_no_gap(before: State, after: State) {
  require identical(after.learners, before.learners)
  require every it: Entry {
    if has_entry(before, it) { has_entry(after, it) }
  }

  require every it: Entry {
    if has_entry(after, it) and not has_entry(before, it) {
      it.event is :movement(_) and it.correction is none
    }
  }

  claim has_same_gaps(before, after)

  // Gaps go by teaching alone, and the same teaching counts as before.
  prove every it: Entry {
    if it.event is :teaching(_) { counts(after, it) == counts(before, it) }
  }
}

// ## Why part of the log is enough

pub spec fn has_all_teaching(db: State, log: [Entry]) -> Bool {
  (every it in log { has_entry(db, it) }) and every it: Entry {
    if has_entry(db, it) and it.event is :teaching(_) { log.has(it) }
  }
}

pub proof fn the_teaching_is_enough(db: State, log: [Entry]) {
  require db.is_valid(), has_all_teaching(db, log)
  claim every it: Entry {
    if it.event is :teaching(_) { counts(db, it) == (log.has(it) and entries.counts(log, it)) }
  }
}

pub proof fn an_evening_is_enough(db: State, log: [Entry], evening: Date) {
  require db.is_valid()
  require every it: Entry { log.has(it) == (has_entry(db, it) and it.evening == evening) }
  claim every it in log {
    if it.event is :movement(_) { counts(db, it) == entries.counts(log, it) }
  }
}

// Whether it's a departure that isn't among an evening's `standing` entries, but ends a stay that
// one of them began.
pub spec fn is_departure_elsewhere(
  db: State,
  standing: [Entry],
  until: Moment,
  entry: Entry,
) -> Bool {
  has_left_by(db, entry, until)
    and not standing.any(own => own.number == entry.number)
    and standing.any(own => presence.is_earlier_arrival(own, entry))
}

pub spec fn are_counting(db: State, standing: [Entry], until: Moment, counting: [Entry]) -> Bool {
  every it: Entry {
    counting.has(it)
      == (presence.without_strays(standing).has(it)
        or is_departure_elsewhere(db, standing, until, it))
  }
}

pub proof fn these_are_tonights(db: State, now: Moment, standing: [Entry], counting: [Entry]) {
  require every it: Entry { standing.has(it) == is_tonights_movement(db, now, it) }
  require are_counting(db, standing, now, counting)
  claim every moved: Movement {
    moved_tonight(db, now, moved) == any it in counting { it.event == :movement(moved) }
  }

  prove every it: Entry { counting.has(it) == counts_tonight(db, now, it) }
}

// Whether it has all the teaching, and the learner's movements with what has replaced them.
pub spec fn has_all_about(db: State, learner: Learner, log: [Entry]) -> Bool {
  has_all_teaching(db, log) and every it: Entry {
    if has_entry(db, it) and it.event is :movement(moved) and moved.learner_id == learner.id {
      log.has(it)
        and if is_replaced(db, it.number) {
          any other in log { other.replaces() == it.number }
        }
    }
  }
}

pub proof fn a_learners_part_is_enough(db: State, learner: Learner, log: [Entry]) {
  require db.is_valid(), has_all_about(db, learner, log)
  claim attendance.has_unique_numbers(log)
  claim every it: Entry {
    if attendance.concerns(learner, it) {
      log.has(it) == has_entry(db, it)
        and counts(db, it) == (log.has(it) and entries.counts(log, it))
    }
  }
}
