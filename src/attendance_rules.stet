// What a learner's evenings have to say. The claims in attendance.stet use these, and its code
// doesn't.
part of attendance

// `standing` has the entries in `log` that count.
pub spec fn is_faithful(
  evening: Evening,
  learner: Learner,
  log: [Entry],
  standing: [Entry],
  topics: [Topic],
  clock: CenterClock,
) -> Bool {
  date = evening.date
  evening.was_here == (any it in standing { it.evening == date and is_named(learner, it) })
    and every note: Note {
      is_true = says(standing, learner, date, note, topics, clock)
      evening.taken_back.has(note)
          == (says(log, learner, date, note, topics, clock) and not is_true)
        and match note {
          // Of two arrivals in a row, or two departures, only the first is shown.
          :arrived(_) => if evening.notes.has(note) {
            is_true
          } else {
            not is_true or evening.notes.any(it => it is :arrived(_))
          }
          :left(_) => if evening.notes.has(note) {
            is_true
          } else {
            not is_true or evening.notes.any(it => it is :left(_))
          }
          :lesson(_) | :catch_up(_) => evening.notes.has(note) == is_true
          :missed(title) =>
            evening.notes.has(note) == has_missed(standing, learner, date, title, topics)
        }
    }
}

// Whether one of these entries says that of the learner.
spec fn says(
  log: [Entry],
  learner: Learner,
  date: Date,
  note: Note,
  topics: [Topic],
  clock: CenterClock,
) -> Bool {
  any it in log {
    it.evening == date and is_named(learner, it) and tells(note, it.event, topics, clock)
  }
}

// Whether their class had that lesson, and they weren't taught its topic anywhere that evening.
spec fn has_missed(
  standing: [Entry],
  learner: Learner,
  date: Date,
  title: Str,
  topics: [Topic],
) -> Bool {
  any it in standing {
    it.evening == date
      and is_class_lesson(learner, it)
      and it.event is :teaching(taught)
      and is_titled(topics, taught.topic_id, title)
      and not any other in standing {
        other.evening == date and shows_receiving(other, learner.id, taught.topic_id)
      }
  }
}

spec fn tells(note: Note, event: Event, topics: [Topic], clock: CenterClock) -> Bool {
  match (note, event) {
    (:arrived(at), :movement(it)) => it.direction == :arrived and at == clock.time_of(it.at)
    (:left(at), :movement(it)) => it.direction == :left and at == clock.time_of(it.at)
    (:lesson(title), :teaching(it)) =>
      it.class_id is not none and is_titled(topics, it.topic_id, title)
    (:catch_up(title), :teaching(it)) =>
      it.class_id is none and is_titled(topics, it.topic_id, title)
    else => false
  }
}

spec fn is_titled(topics: [Topic], id: TopicId, title: Str) -> Bool {
  topics.first_where(it => it.id == id) is some(topic) and topic.title == title
}

pub spec fn is_named(learner: Learner, entry: Entry) -> Bool {
  match entry.event {
    :movement(it) => it.learner_id == learner.id
    :teaching(it) => it.learner_ids.has(learner.id)
  }
}

spec fn is_class_lesson(learner: Learner, entry: Entry) -> Bool {
  class_id = learner.class_on(entry.evening)
  class_id is not none and entry.event is :teaching(it) and it.class_id == class_id
}

pub spec fn has_unique_numbers(log: [Entry]) -> Bool {
  every one in log {
    every other in log { one.number != other.number or one == other }
  }
}

pub spec fn concerns(learner: Learner, entry: Entry) -> Bool {
  is_named(learner, entry) or is_class_lesson(learner, entry)
}

spec fn is_their_part(portion: [Entry], log: [Entry], learner: Learner, date: Date) -> Bool {
  every it: Entry {
    portion.has(it) == (log.has(it) and it.evening == date and concerns(learner, it))
  }
}

// A departure only counts after an arrival, so it never makes the difference between Came and Away.
pub proof fn a_departure_is_not_attendance(learner: Learner, log: [Entry], shown: [Evening]) {
  spec standing = entries.standing(log)
  spec counted = presence.without_strays(standing)

  require every evening in shown {
    evening.was_here == any it in counted { it.evening == evening.date and is_named(learner, it) }
  }

  require every entry in log {
    if is_named(learner, entry) { shown.any(it => it.date == entry.evening) }
  }

  claim every date: Date {
    (any it in shown { it.date == date and it.was_here }) == any it in standing {
      it.evening == date and is_named(learner, it) and not it.event.is_departure()
    }
  }
}

// Moving, withdrawing or bringing back a learner doesn't change what an earlier evening has to say.
pub proof fn a_move_keeps_earlier_evenings(
  evening: Evening,
  learner: Learner,
  class_id: ClassId?,
  tonight: Date,
  log: [Entry],
  topics: [Topic],
  clock: CenterClock,
) {
  require evening.date < tonight

  spec standing = presence.without_strays(entries.standing(log))
  claim is_faithful(evening, after_move(learner, class_id, tonight), log, standing, topics, clock)
    == is_faithful(evening, learner, log, standing, topics, clock)
}

fn after_move(take learner: Learner, class_id: ClassId?, tonight: Date) -> Learner {
  learner.move_to(class_id, tonight)
  learner
}

proof fn their_entries_are_enough(
  evening: Evening,
  learner: Learner,
  log: [Entry],
  standing: [Entry],
  their_log: [Entry],
  their_standing: [Entry],
  topics: [Topic],
  clock: CenterClock,
) {
  require is_their_part(their_log, log, learner, evening.date)
  require is_their_part(their_standing, standing, learner, evening.date)
  require is_faithful(evening, learner, their_log, their_standing, topics, clock)
  claim is_faithful(evening, learner, log, standing, topics, clock)
}
