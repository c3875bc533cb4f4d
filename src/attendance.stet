// One learner's evenings, told without a word about anyone else. "Their class" is always the one
// that they were in on that evening.
part attendance_rules

import time { Date, TimeOfDay }
import ./center_clock { CenterClock }
import ./course { Topic, TopicId }
import ./entries { Entry, Event, Teaching }
import ./gaps { shows_receiving }
import ./presence
import ./roll { ClassId, Learner }

pub type Note = arrived(TimeOfDay) | left(TimeOfDay) | lesson(Text) | catch_up(Text) | missed(Text)

// `taken_back` is what the log once said about them, before it was corrected, and any
// departure with no arrival before it.
pub data Evening { key date: Date, was_here: Bool, notes: List<Note>, taken_back: List<Note> }

// Returns the evenings on which they came or their class had a lesson, newest first.
pub fn evenings(
  learner: Learner,
  log: [Entry],
  topics: [Topic],
  clock: CenterClock,
) -> List<Evening> {
  spec standing = presence.without_strays(entries.standing(log))
  claim if has_unique_numbers(log) {
    every evening in result { is_faithful(evening, learner, log, standing, topics, clock) }
  }

  // Nobody is marked as missing a lesson of a class that they weren't in that evening.
  claim if has_unique_numbers(log) {
    every evening in result {
      every title: Text {
        if evening.notes.has(:missed(title)) {
          learner.class_on(evening.date) is some(class_id) and any it in standing {
            it.evening == evening.date
              and it.event is :teaching(taught)
              and taught.class_id == class_id
              and is_titled(topics, taught.topic_id, title)
          }
        }
      }
    }
  }

  // No evening is left out on which they were named or their class had a lesson, and none comes
  // twice.
  claim if has_unique_numbers(log) {
    every entry in log {
      if is_named(learner, entry) or (standing.has(entry) and is_class_lesson(learner, entry)) {
        result.any(it => it.date == entry.evening)
      }
    }
  }

  claim every at in 1..result.size { result[at].date < result[at - 1].date }

  counting = Set.of(presence.without_strays(entries.standing(log)).map(it => it.number))
  prove if has_unique_numbers(log) {
    every it: Entry {
      standing.has(it) == (log.has(it) and counting.has(it.number))
    }
  }

  groups = by_evening(learner, log)
  found = groups.map(((date, logged)) => Evening(learner, date, logged, counting, topics, clock))

  prove every at, evening in found {
    if has_unique_numbers(log) { is_faithful(evening, learner, log, standing, topics, clock) }
  } by {
    (date, logged) = groups[at]
    counted = logged.filter(it => counting.has(it.number))
    prove is_their_part(logged, log, learner, date)
    prove is_faithful(evening, learner, logged, counted, topics, clock)
    their_entries_are_enough(evening, learner, log, standing, logged, counted, topics, clock)
  }

  prove every at, evening in found {
    if evening.is_blank() {
      every it in groups[at].1 { not is_named(learner, it) and not counting.has(it.number) }
    }
  } by {
    prove every it in groups[at].1 { it.evening == groups[at].0 and concerns(learner, it) }
  }

  prove every at in 0..found.size {
    every newer in 0..at { found[at].date < found[newer].date }
  }

  found.filter(it => not it.is_blank())
}

fn Evening.is_blank(self) -> Bool { @notes.is_empty() and @taken_back.is_empty() }

// Returns the entries about the learner or their class, with the newest evening first.
fn by_evening(learner: Learner, log: [Entry]) -> List<(Date, List<Entry>)> {
  claim every (date, logged) in result { is_their_part(logged, log, learner, date) }
  claim every it in log {
    if concerns(learner, it) {
      any (date, _) in result { date == it.evening }
    }
  }

  claim every at in 0..result.size {
    every newer in 0..at { result[at].0 < result[newer].0 }
  }

  theirs =
    log.filter(it => names(it, learner) or is_for_class(it, learner)).sorted_by(it => it.number)
  prove every it: Entry { theirs.has(it) == (log.has(it) and concerns(learner, it)) }
  groups = theirs.group_by(it => it.evening)
  dates = groups.keys().sorted().reversed()
  prove every at in 0..dates.size {
    every newer in 0..at { dates[at] < dates[newer] }
  }

  prove every date: Date { dates.has(date) == groups.has(date) }
  prove every date in dates { is_their_part(groups[date], log, learner, date) }
  dates.map(date => (date, groups[date]))
}

// `logged` has that evening's entries about the learner or their class, and `counting` has the
// numbers of the entries that count.
fn Evening.new(
  learner: Learner,
  date: Date,
  logged: [Entry],
  counting: Set<Int>,
  topics: [Topic],
  clock: CenterClock,
) -> Evening {
  spec is_theirs = every it in logged { it.evening == date and concerns(learner, it) }
  spec counted = logged.filter(it => counting.has(it.number))
  claim result.date == date
  claim if is_theirs { is_faithful(result, learner, logged, counted, topics, clock) }
  claim if is_theirs and result.is_blank() {
    every it in logged { not is_named(learner, it) and not counting.has(it.number) }
  }

  standing = logged.filter(it => counting.has(it.number))
  still_true = notes_naming(learner, standing, topics, clock)
  Evening {
    date,
    was_here: not still_true.is_empty(),
    notes: door_notes(learner, standing, topics, clock)
      + still_true.filter(it => it is :lesson(_) | :catch_up(_))
      + missed_notes(learner, standing, topics),
    taken_back: notes_naming(learner, logged, topics, clock).filter(it => not still_true.has(it)),
  }
}

fn names(entry: Entry, learner: Learner) -> Bool { entry.event.learner_ids().has(learner.id) }

fn is_for_class(entry: Entry, learner: Learner) -> Bool {
  entry.event is :teaching(taught)
    and taught.class_id is some(id)
    and id == learner.class_on(entry.evening)
}

fn door_notes(
  learner: Learner,
  standing: [Entry],
  topics: [Topic],
  clock: CenterClock,
) -> List<Note> {
  claim every note in result {
    note is :arrived(_) | :left(_) and any it in standing {
      is_named(learner, it) and tells(note, it.event, topics, clock)
    }
  }

  claim every it in standing {
    if it.event is :movement(moved) and moved.learner_id == learner.id {
      any note in result { (note is :arrived(_)) == (moved.direction == :arrived) }
    }
  }

  moves = standing.filter_map(it => if it.event is :movement(moved) { some(moved) } else { none })
  presence.comings_and_goings(moves, learner.id).map(it => note_of(:movement(it), topics, clock))
}

// Every other entry that's given is one of their class's lessons.
fn missed_notes(learner: Learner, standing: [Entry], topics: [Topic]) -> List<Note> {
  claim every note: Note {
    result.has(note)
      == (note is :missed(title) and any it in standing {
        it.event is :teaching(taught)
          and is_titled(topics, taught.topic_id, title)
          and not any other in standing { shows_receiving(other, learner.id, taught.topic_id) }
      })
  }

  claim if result.is_empty() {
    every it in standing {
      if it.event is :teaching(taught) {
        any other in standing { shows_receiving(other, learner.id, taught.topic_id) }
      }
    }
  }

  all_taught =
    standing.filter_map(it => if it.event is :teaching(taught) { some(taught) } else { none })
  prove every taught: Teaching {
    all_taught.has(taught) == any it in standing { it.event == :teaching(taught) }
  }

  theirs = all_taught.filter(it => it.learner_ids.has(learner.id))
  prove every id: TopicId {
    theirs.any(it => it.topic_id == id)
      == any it in standing { shows_receiving(it, learner.id, id) }
  }

  missed = all_taught.filter(taught => not theirs.any(it => it.topic_id == taught.topic_id))
  without_repeats(missed.map(it => Note.missed(title_of(topics, it.topic_id))))
}

fn notes_naming(learner: Learner, log: [Entry], topics: [Topic], clock: CenterClock) -> List<Note> {
  claim every note: Note {
    result.has(note) == any it in log {
      is_named(learner, it) and tells(note, it.event, topics, clock)
    }
  }

  claim result.is_empty() == every it in log { not is_named(learner, it) }

  without_repeats(log.filter(it => names(it, learner)).map(it => note_of(it.event, topics, clock)))
}

fn note_of(event: Event, topics: [Topic], clock: CenterClock) -> Note {
  claim every note: Note { tells(note, event, topics, clock) == (note == result) }

  match event {
    :movement(moved) if moved.direction is :arrived => :arrived(clock.time_of(moved.at))
    :movement(moved) => :left(clock.time_of(moved.at))
    :teaching(taught) if event.is_catch_up() => :catch_up(title_of(topics, taught.topic_id))
    :teaching(taught) => :lesson(title_of(topics, taught.topic_id))
  }
}

fn title_of(topics: [Topic], id: TopicId) -> Text {
  claim every title: Text { is_titled(topics, id, title) == (title == result) }

  topics.first_where(it => it.id == id)?.title else panic("a topic in the log is never removed")
}

fn without_repeats(notes: [Note]) -> List<Note> {
  claim every note: Note { result.has(note) == notes.has(note) }
  claim result.is_empty() == notes.is_empty()

  var kept = List<Note>()
  for note in notes {
    if not kept.has(note) { kept.push(note) }
  }

  kept
}
