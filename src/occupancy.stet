// Who is in the side room, in the form that the staff's screens show.
import time { Date, TimeOfDay }
import ./access { StaffPass }
import ./account
import ./building
import ./course { TopicId }
import ./entries { Entry }
import ./logbook
import ./presence
import ./roll { Learner, LearnerId }
import ./seating { Session, SessionId }
import ./state { State }
import ./whole_log

// Returns them in the order that they took their seats.
pub fn in_room(db: State, pass: StaffPass, now: Moment) -> List<Learner> {
  // Nobody is in the side room who isn't in the building.
  claim if db.is_valid() {
    every it in result { whole_log.is_in_building(db, now, it.id) }
  }

  // Each has a seat in a session of tonight's, and nobody with one is left out while they're here.
  claim every it in result {
    db.session() is some(held)
      and held.evening == db.clock().evening_of(now)
      and held.is_tonights(db.clock(), now)
      and held.has_seat(it.id)
  }

  claim if db.is_valid() and db.session() is some(held) and held.is_tonights(db.clock(), now) {
    every it: Learner {
      if held.has_seat(it.id)
          and whole_log.is_enrolled(db, it)
          and whole_log.has_arrived_since_leaving(db, now, it.id) {
        result.has(it)
      }
    }
  }

  // That holds too of someone whom the board counts, but who left and came back at one instant.
  claim if db.is_valid() and db.session() is some(held) and held.is_tonights(db.clock(), now) {
    every it in building.who_is_here(db, pass, now, access.learners(db, pass)) {
      if held.has_seat(it.id) { result.has(it) }
    }
  }

  session = access.running_session(db, pass, now) else return []
  here = building.who_is_here(db, pass, now, access.learners(db, pass))
  session.seated().filter_map(id => here.first_where(it => it.id == id))
}

pub data Occupant { key id: LearnerId, name: Text }

// A session that isn't running is unfinished: its evening is over, and nobody has ended it.
pub data OpenSession {
  id: SessionId,
  topic_id: TopicId,
  title: Text,
  starter: Text,
  evening: Date,
  started_at: TimeOfDay,
  is_running: Bool,
  seats: Int,
  occupants: List<Occupant>,
}

pub spec fn shows_nobody_absent(db: State, now: Moment, session: OpenSession?) -> Bool {
  shown = session else return true
  every it in shown.occupants { whole_log.is_in_building(db, now, it.id) }
}

pub fn open_session(db: State, pass: StaffPass, now: Moment) -> OpenSession? {
  claim if db.is_valid() { shows_nobody_absent(db, now, result) }

  session = try access.open_session(db, pass)
  clock = db.clock()
  OpenSession {
    id: session.id,
    topic_id: session.topic_id,
    title: access.title_of(db, pass, session),
    starter: account.name_of(db, session.starter_id),
    evening: session.evening,
    started_at: clock.time_of(session.started_at),
    is_running: session.is_tonights(clock, now),
    seats: db.seats,
    occupants: in_room(db, pass, now).map(it => Occupant { id: it.id, name: it.name }),
  }
}

// Someone is taken out by being sent back to class, by a correction or by withdrawal.
pub type SeatStatus = in_room | went_home | taken_out

pub data Attendee { key id: LearnerId, name: Text, whereabouts: SeatStatus }

// Returns everyone who has been in the open session and isn't now withdrawn, with those who are in
// the room first.
pub fn attendees(db: State, pass: StaffPass, now: Moment, session: Session) -> List<Attendee> {
  inside = in_room(db, pass, now)
  standing = access.standing_on(db, pass, session.evening)
  last_exit = session.visits.filter_map(it => it.until).max() else session.started_at
  counting = building.entries_that_count(db, pass, standing, last_exit)
  movements = presence.movements(counting.filter(it => not is_after_visit(db, pass, session, it)))

  ids = Set.of(session.visits.map(it => it.learner_id)).into_list()
  enrolled = ids.map(id => access.learner(db, pass, id)).filter(it => it.class_id is not none)
  found = enrolled.map(learner => Attendee {
    id: learner.id,
    name: learner.name,
    whereabouts: if inside.has(learner) {
      :in_room
    } else if session.went_home_from(learner.id, movements) {
      :went_home
    } else {
      :taken_out
    },
  })

  found.sorted_by(it => Int(it.whereabouts))
}

// Whether this is a departure that was first logged once its learner's last visit was over. Someone
// whose Left was undone goes home later all the same, but not from the session.
fn is_after_visit(db: State, pass: StaffPass, session: Session, entry: Entry) -> Bool {
  :movement(moved) = entry.event else return false
  ended =
    session.visits.last_where(it => it.learner_id == moved.learner_id)?.until else return false
  moved.direction == :left and logbook.versions_of(db, pass, entry)[0].logged_at > ended
}
