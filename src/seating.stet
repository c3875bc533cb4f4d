// The side room's seats, and who has sat in them.
import time { Date }
import ./center_clock { CenterClock }
import ./course { TopicId }
import ./roll { LearnerId }

pub type Seats = Int where 1 <= it <= 30, "Enter a number from 1 to 30."
pub type SessionId = distinct Int

// One spell in the room. Someone who is sent back and then added again has two.
pub data Visit { learner_id: LearnerId, from: Moment, until: Moment? = none }

pub data Session {
  id: SessionId,
  topic_id: TopicId,
  evening: Date,
  starter_id: Text,
  started_at: Moment,
  visits: List<Visit> = [],  // oldest first
}

// A session keeps the date that it began under, so if the time zone has changed since, one under
// tonight's date may be from last night.
pub fn Session.is_tonights(self, clock: CenterClock, now: Moment) -> Bool {
  @evening == clock.evening_of(now) and clock.evening_of(@started_at) == @evening
}

pub fn Session.seated(self) -> List<LearnerId> {
  @visits.filter(it => it.until is none).map(it => it.learner_id)
}

pub fn Session.seat(edit self, ids: [LearnerId], now: Moment) {
  @visits += ids.map(learner_id => Visit { learner_id, from: now })
}

pub fn Session.unseat(edit self, id: LearnerId, now: Moment) {
  for edit visit in @visits {
    if visit.learner_id == id and visit.until is none { visit.until = now }
  }
}
