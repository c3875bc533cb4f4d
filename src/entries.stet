// The entries in the log. They're only ever added, and everything that the app shows about
// attendance and gaps is worked out from them afresh.
import time { Date }
import ./course { TopicId }
import ./roll { ClassId, LearnerId }

pub type Direction = arrived | left

pub data Movement { learner_id: LearnerId, direction: Direction, at: Moment }

// Counts from the start of 1970, in no time zone.
pub fn hour_of(at: Moment) -> Int { at.ms().floor_div(1h.ms()) }

// With a class this is a lesson, in which that class covered the topic. With none it's a catch-up.
pub data Teaching { topic_id: TopicId, class_id: ClassId?, learner_ids: List<LearnerId> }

pub type Event = movement(Movement) | teaching(Teaching)

pub fn Event.is_catch_up(self) -> Bool { self is :teaching(taught) and taught.class_id is none }

pub fn Event.is_departure(self) -> Bool { self is :movement(moved) and moved.direction is :left }

pub fn Event.moved_at(self) -> Moment? {
  if self is :movement(moved) { moved.at } else { none }
}

pub fn Event.is_arrival_of(self, id: LearnerId) -> Bool {
  self is :movement(moved) and moved.direction is :arrived and moved.learner_id == id
}

pub fn Event.learner_ids(self) -> List<LearnerId> {
  match self {
    :movement(moved) => [moved.learner_id]
    :teaching(taught) => taught.learner_ids
  }
}

// An earlier date for a lesson or a catch-up is a slip in the year.
pub const earliest_evening = Date { year: 2000, month: 1, day: 1 }

pub type Reason = Text
  where not it.is_blank() and it.char_count() <= 200, "Say why, in up to 200 characters."

// A strike-out repeats the event that it replaces, and says that it didn't happen.
pub data Correction { replaces: Int, reason: Reason, is_strike_out: Bool }

// Entries are numbered from 1. `evening` is when the event happened, which may be before it was
// logged.
pub data Entry {
  number: Int,
  evening: Date,
  event: Event,
  author_id: Text,
  logged_at: Moment,
  correction: Correction?,
}

pub fn Entry.replaces(self) -> Int? { @correction?.replaces }
pub fn Entry.is_strike_out(self) -> Bool { @correction?.is_strike_out == true }

// Whether this entry may take the other's place. Teaching stays teaching, and a movement stays in
// its evening, so that a reader of either part of the log finds all of that part's corrections.
pub fn Entry.can_replace(self, original: Entry) -> Bool {
  match (@event, original.event) {
    (:teaching(_), :teaching(_)) => true
    (:movement(_), :movement(_)) => @evening == original.evening
    else => false
  }
}

// An entry counts unless it's a strike-out, or another entry has replaced it.
pub spec fn counts(log: [Entry], entry: Entry) -> Bool {
  (if entry.correction is some(own) { not own.is_strike_out } else { true })
    and not any other in log { other.correction is some(it) and it.replaces == entry.number }
}

// Returns the entries that count.
pub fn standing(log: [Entry]) -> List<Entry> {
  claim result == log.filter(entry => counts(log, entry))

  replaced = Set.of(log.filter_map(entry => entry.replaces()))
  log.filter(entry => not entry.is_strike_out() and not replaced.has(entry.number))
}
