// Who is in the side room, in the form that the staff's screens show.
import time { Date, TimeOfDay }
import ./access { StaffPass }
import ./account
import ./board
import ./course { TopicId }
import ./roll { Learner, LearnerId }
import ./seating { SessionId }
import ./state { State }

// Returns them in the order that they took their seats.
pub fn in_room(db: State, pass: StaffPass, now: Moment) -> List<Learner> {
  session = access.running_session(db, pass, now) else return []
  here = board.who_is_here(db, pass, now, access.learners(db, pass))
  session.seated().filter_map(id => here.first_where(it => it.id == id))
}

pub data Occupant { key id: LearnerId, name: Text }

// A session that isn't running is unfinished: its evening is over, and nobody has ended it.
pub data OpenSession {
  id: SessionId,
  topic_id: TopicId,
  title: Text,
  starter: Text,
  evening: Date,
  started_at: TimeOfDay,
  is_running: Bool,
  seats: Int,
  occupants: List<Occupant>,
}

pub fn open_session(db: State, pass: StaffPass, now: Moment) -> OpenSession? {
  session = try access.open_session(db, pass)
  clock = db.clock()
  OpenSession {
    id: session.id,
    topic_id: session.topic_id,
    title: access.title_of(db, pass, session),
    starter: account.name_of(db, session.starter_id),
    evening: session.evening,
    started_at: clock.time_of(session.started_at),
    is_running: session.is_tonights(clock, now),
    seats: db.seats,
    occupants: in_room(db, pass, now).map(it => Occupant { id: it.id, name: it.name }),
  }
}
