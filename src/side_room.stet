// What the volunteer needs to run a session, or to log a catch-up without one.
import time { Date }
import server/backend { Now, User }
import ./access { StaffPass }
import ./building
import ./course { TopicId }
import ./occupancy { Attendee, OpenSession }
import ./presence
import ./roll { Learner, LearnerId }
import ./state { State }
import ./whole_log

pub data MissedTopic { key id: TopicId, title: Text }

// Returns each topic that any learner has a gap for, whether or not they're here.
export query missed_topics(user: User, db: State) -> List<MissedTopic> {
  claim if succeeds and db.is_valid() {
    every id: TopicId {
      result.any(it => it.id == id)
        == (db.topics.any(it => it.id == id) and any learner: Learner {
          whole_log.has_learner(db, learner) and whole_log.has_gap(db, learner, id)
        })
    }
  }

  pass = access.staff_pass(user, :volunteer)
  (learners, progress) = (access.learners(db, pass), access.progress(db, pass))
  progress.topics
    .filter(topic => learners.any(it => progress.has_gap(it, topic.id)))
    .map(topic => MissedTopic { id: topic.id, title: topic.title })
}

// Someone who has missed the topic. `groundwork` names its prerequisites that they've missed too.
pub data Candidate {
  key id: LearnerId,
  name: Text,
  place: Text,
  is_here: Bool,
  groundwork: List<Text>,
}

pub data CatchUp { title: Text, summary: Text, evening: Date, candidates: List<Candidate> }

// For the form that logs a catch-up without a session. It also lists those who aren't here, since
// someone may go home before their catch-up is logged.
export query catch_up(user: User, db: State, now: Now, topic_id: TopicId) -> CatchUp {
  pass = access.staff_pass(user, :volunteer)
  topic = access.topic(db, pass, topic_id)
  CatchUp {
    title: topic.title,
    summary: topic.summary,
    evening: db.clock().evening_of(now),
    candidates: candidates(db, pass, now, topic_id),
  }
}

fn candidates(db: State, pass: StaffPass, now: Moment, topic_id: TopicId) -> List<Candidate> {
  (classes, progress) = (access.classes(db, pass), access.progress(db, pass))
  movements = building.movements_tonight(db, pass, now)
  needed = course.prerequisites(progress.topics, topic_id)

  missed_it = access.learners(db, pass).filter(it => progress.has_gap(it, topic_id))
  missed_it.map(learner => Candidate {
    id: learner.id,
    name: learner.name,
    place: learner.class_in(classes).map(class => "{class.name}, {class.room}") else "",
    is_here: presence.is_here(movements, learner.id),
    groundwork: progress.gaps_of(learner)
      .filter(gap => needed.has(gap.topic_id))
      .map(gap => gap.title),
  })
}

// `queue` has the people here who missed the topic, in the order that they get seats. `open_title`
// is the topic of any session that's in the way.
pub data GroupToTake {
  title: Text,
  summary: Text,
  seats: Int,
  queue: List<Candidate>,
  first_picks: List<LearnerId>,
  open_title: Text?,
}

export query group(user: User, db: State, now: Now, topic_id: TopicId) -> GroupToTake {
  pass = access.staff_pass(user, :volunteer)
  topic = access.topic(db, pass, topic_id)
  progress = access.progress(db, pass)

  // A learner's first movement that counts is always an arrival.
  movements = building.movements_tonight(db, pass, now).sorted_by(it => it.at)
  queue = candidates(db, pass, now, topic_id)
    .filter(it => it.is_here)
    .sorted_by(
      person => (
        not progress.needs_next(access.learner(db, pass, person.id), topic_id),
        movements.find_where(it => it.learner_id == person.id)
          else panic("they're here, so they came"),
      )
    )

  ready = queue.filter(it => it.groundwork.is_empty()).map(it => it.id)
  GroupToTake {
    title: topic.title,
    summary: topic.summary,
    seats: db.seats,
    queue,
    first_picks: ready[..min(ready.size, db.seats)],
    open_title: access.open_session(db, pass).map(it => access.title_of(db, pass, it)),
  }
}

export query who_is_in(user: User, db: State, now: Now) -> List<LearnerId> {
  occupancy.in_room(db, access.staff_pass(user, :volunteer), now).map(it => it.id)
}

// `waiting` has the people who could be added, if there are seats for them.
pub data CurrentSession { shown: OpenSession, attendees: List<Attendee>, waiting: List<Candidate> }

export query current(user: User, db: State, now: Now) -> CurrentSession? {
  claim if succeeds and db.is_valid() { occupancy.shows_nobody_absent(db, now, result?.shown) }

  pass = access.staff_pass(user, :volunteer)
  session = try access.open_session(db, pass)
  waiting = candidates(db, pass, now, session.topic_id)
    .filter(it => it.is_here and not session.seated().has(it.id))
  shown = try occupancy.open_session(db, pass, now)
  CurrentSession {
    waiting: if shown.is_running { waiting } else { [] },
    attendees: occupancy.attendees(db, pass, now, session),
    shown,
  }
}
