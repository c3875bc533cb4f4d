// The side room's seats, and who has sat in them.
import time { Date }
import ./center_clock { CenterClock }
import ./course { TopicId }
import ./entries { Movement }
import ./roll { LearnerId }

pub type Seats = Int where 1 <= it <= 30, "Enter a number from 1 to 30."
pub type SessionId = distinct Int

// One spell in the room. Someone who is sent back and then added again has two.
pub data Visit {
  learner_id: LearnerId,
  from: Moment,
  until: Moment? = none,
  ended_by_leaving: Bool = false,
}

pub data Session {
  id: SessionId,
  topic_id: TopicId,
  evening: Date,
  starter_id: Text,
  started_at: Moment,
  visits: List<Visit> = [],  // oldest first
}

pub fn Session.is_tonights(self, clock: CenterClock, now: Moment) -> Bool {
  clock.belongs_to(clock.evening_of(now), @evening, @started_at)
}

pub spec fn Session.has_seat(self, id: LearnerId) -> Bool {
  any visit in @visits { visit.learner_id == id and visit.until is none }
}

pub fn Session.seated(self) -> List<LearnerId> {
  claim every id: LearnerId { result.has(id) == @has_seat(id) }

  @visits.filter(it => it.until is none).map(it => it.learner_id)
}

pub fn Session.seat(edit self, ids: [LearnerId], now: Moment) {
  @visits += ids.map(learner_id => Visit { learner_id, from: now })
}

pub fn Session.unseat(edit self, id: LearnerId, now: Moment, has_left: Bool = false) {
  claim identical(self, Session { ..old self, visits: @visits })

  for edit visit in @visits {
    if visit.learner_id == id and visit.until is none {
      (visit.until, visit.ended_by_leaving) = (now, has_left)
    }
  }
}

pub fn Session.unseat_all(edit self, now: Moment) {
  for id in @seated() { @unseat(id, now) }
}

// For someone who isn't in the room now. `evening` has the movements that still count.
pub fn Session.went_home_from(self, id: LearnerId, evening: [Movement]) -> Bool {
  visit = @visits.last_where(it => it.learner_id == id) else return false
  theirs = evening.filter(it => it.learner_id == id)

  // They kept their seat until midnight, when everyone counts as having gone home.
  if visit.until is none { return not theirs.is_empty() }
  visit.ended_by_leaving and theirs.any(it => it.direction == :left and it.at >= visit.from)
}
