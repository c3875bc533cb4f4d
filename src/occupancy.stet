// Who is in the side room, in the form that the staff's screens show.
import time { Date, TimeOfDay }
import ./access { StaffPass }
import ./account
import ./board
import ./course { TopicId }
import ./presence
import ./roll { Learner, LearnerId }
import ./seating { Session, SessionId }
import ./state { State }

// Returns them in the order that they took their seats.
pub fn in_room(db: State, pass: StaffPass, now: Moment) -> List<Learner> {
  session = access.running_session(db, pass, now) else return []
  here = board.who_is_here(db, pass, now, access.learners(db, pass))
  session.seated().filter_map(id => here.first_where(it => it.id == id))
}

pub data Occupant { key id: LearnerId, name: Text }

// A session that isn't running is unfinished: its evening is over, and nobody has ended it.
pub data OpenSession {
  id: SessionId,
  topic_id: TopicId,
  title: Text,
  starter: Text,
  evening: Date,
  started_at: TimeOfDay,
  is_running: Bool,
  seats: Int,
  occupants: List<Occupant>,
}

pub fn open_session(db: State, pass: StaffPass, now: Moment) -> OpenSession? {
  session = try access.open_session(db, pass)
  clock = db.clock()
  OpenSession {
    id: session.id,
    topic_id: session.topic_id,
    title: access.title_of(db, pass, session),
    starter: account.name_of(db, session.starter_id),
    evening: session.evening,
    started_at: clock.time_of(session.started_at),
    is_running: session.is_tonights(clock, now),
    seats: db.seats,
    occupants: in_room(db, pass, now).map(it => Occupant { id: it.id, name: it.name }),
  }
}

// Someone is taken out by being sent back to class, by a correction or by withdrawal.
pub type Whereabouts = in_room | went_home | taken_out

pub data Attendee { key id: LearnerId, name: Text, whereabouts: Whereabouts }

// Returns everyone who has been in the open session and isn't now withdrawn, with those who are in
// the room first.
pub fn attendees(db: State, pass: StaffPass, now: Moment, session: Session) -> List<Attendee> {
  inside = in_room(db, pass, now)
  movements = presence.movements(access.standing_on(db, pass, session.evening))
  ids = Set.of(session.visits.map(it => it.learner_id)).into_list()
  enrolled = ids.map(id => access.learner(db, pass, id)).filter(it => it.class_id is not none)
  found = enrolled.map(learner => Attendee {
    id: learner.id,
    name: learner.name,
    whereabouts: if inside.has(learner) {
      :in_room
    } else if session.went_home_from(learner.id, movements) {
      :went_home
    } else {
      :taken_out
    },
  })

  found.sorted_by(it => Int(it.whereabouts))
}
