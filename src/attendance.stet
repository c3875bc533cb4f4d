// One learner's evenings, told without a word about anyone else.
import time { Date, TimeOfDay }
import ./center_clock { CenterClock }
import ./course { Topic, TopicId }
import ./entries { Entry, Event }
import ./presence
import ./roll { Learner }

pub type Note = arrived(TimeOfDay) | left(TimeOfDay) | lesson(Text) | catch_up(Text) | missed(Text)

// `taken_back` is what the log once said about them, before it was corrected.
pub data Evening { key date: Date, was_here: Bool, notes: List<Note>, taken_back: List<Note> }

// Returns the evenings on which they came or their class had a lesson, newest first.
pub fn evenings(
  learner: Learner,
  log: [Entry],
  topics: [Topic],
  clock: CenterClock,
) -> List<Evening> {
  theirs =
    log.filter(it => names(it, learner) or is_for_class(it, learner)).sorted_by(it => it.number)
  counting = Set.of(entries.standing(log).map(it => it.number))

  var by_date = Map<Date, List<Entry>>()
  for entry in theirs { by_date.get_or_insert(entry.evening, []).push(entry) }

  found = by_date.map((date, logged) => {
    standing = logged.filter(it => counting.has(it.number))
    still_true = notes_naming(learner, standing, topics, clock)
    Evening {
      date,
      was_here: not still_true.is_empty(),
      notes: story(learner, standing, topics, clock),
      taken_back: notes_naming(learner, logged, topics, clock).filter(it => not still_true.has(it)),
    }
  })

  found.sorted_by(it => it.date).reversed().filter(it => it.notes.size + it.taken_back.size > 0)
}

fn names(entry: Entry, learner: Learner) -> Bool { entry.event.learner_ids().has(learner.id) }

fn is_for_class(entry: Entry, learner: Learner) -> Bool {
  entry.event is :teaching(taught) and taught.class_id is some(id) and id == learner.class_id
}

// Returns when they came and went, and then what they were taught and what they missed.
fn story(learner: Learner, standing: [Entry], topics: [Topic], clock: CenterClock) -> List<Note> {
  moves = presence.comings_and_goings(presence.movements(standing), learner.id)
  all_taught =
    standing.filter_map(it => if it.event is :teaching(taught) { some(taught) } else { none })
  theirs = all_taught.filter(it => it.learner_ids.has(learner.id))
  missed = all_taught.filter(taught => not theirs.any(it => it.topic_id == taught.topic_id))

  moves.map(it => note_of(:movement(it), topics, clock))
    + without_repeats(theirs.map(it => note_of(:teaching(it), topics, clock)))
    + without_repeats(missed.map(it => Note.missed(title_of(topics, it.topic_id))))
}

fn notes_naming(learner: Learner, log: [Entry], topics: [Topic], clock: CenterClock) -> List<Note> {
  without_repeats(log.filter(it => names(it, learner)).map(it => note_of(it.event, topics, clock)))
}

fn note_of(event: Event, topics: [Topic], clock: CenterClock) -> Note {
  match event {
    :movement(moved) if moved.direction is :arrived => :arrived(clock.time_of(moved.at))
    :movement(moved) => :left(clock.time_of(moved.at))
    :teaching(taught) if event.is_catch_up() => :catch_up(title_of(topics, taught.topic_id))
    :teaching(taught) => :lesson(title_of(topics, taught.topic_id))
  }
}

fn title_of(topics: [Topic], id: TopicId) -> Text {
  topics.first_where(it => it.id == id)?.title else panic("a topic in the log is never removed")
}

fn without_repeats(notes: [Note]) -> List<Note> {
  var kept = List<Note>()
  for note in notes {
    if not kept.has(note) { kept.push(note) }
  }

  kept
}
