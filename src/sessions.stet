// Running a session in the side room. Any of the staff may do all of this.
import calls
import server/backend { Tx, User }
import ./access { StaffPass }
import ./board
import ./course { TopicId }
import ./entries { Teaching }
import ./occupancy
import ./register
import ./roll { LearnerId }
import ./seating { Session, SessionId }
import ./state { State }
import ./teaching

export mutation start(
  user: User,
  edit db: State,
  edit tx: Tx,
  topic_id: TopicId,
  learner_ids: List<LearnerId>,
) -> SessionId {
  pass = access.staff_pass(user, :volunteer)
  if access.open_session(db, pass) is some(other) {
    title = access.title_of(db, pass, other)
    fail calls.invalid("The session on {title} is still open. Finish or cancel that first.")
  }

  if learner_ids.is_empty() { fail calls.invalid("Choose at least one person to take.") }
  check_can_take(db, pass, tx.now, topic_id, learner_ids)

  id = SessionId(db.new_id())
  evening = db.clock().evening_of(tx.now)
  var session = Session { id, topic_id, evening, starter_id: tx.user_id, started_at: tx.now }
  session.seat(learner_ids, tx.now)
  db.put_session(session)
  id
}

export mutation add(user: User, edit db: State, edit tx: Tx, id: SessionId, learner_id: LearnerId) {
  pass = access.staff_pass(user, :volunteer)
  var session = access.session_to_change(db, pass, id)
  if not session.is_tonights(db.clock(), tx.now) {
    fail calls.invalid("That session's evening is over. Finish or cancel it.")
  }

  if session.seated().has(learner_id) {
    fail calls.invalid("{access.learner(db, pass, learner_id).name} is already in the side room.")
  }

  check_can_take(db, pass, tx.now, session.topic_id, [learner_id])
  session.seat([learner_id], tx.now)
  db.put_session(session)
}

fn check_can_take(db: State, pass: StaffPass, now: Moment, topic_id: TopicId, ids: [LearnerId]) {
  if Set.of(ids).size < ids.size { fail calls.invalid("Someone is listed twice.") }

  (topic, progress) = (access.topic(db, pass, topic_id), access.progress(db, pass))
  here = board.who_is_here(db, pass, now, access.learners(db, pass))
  for id in ids {
    learner = access.learner(db, pass, id)
    if not here.has(learner) { fail calls.invalid("{learner.name} isn't in the building.") }
    if not progress.has_gap(learner, topic_id) {
      fail calls.invalid("{learner.name} has no gap for {topic.title}.")
    }
  }

  wanted = occupancy.in_room(db, pass, now).size + ids.size
  if wanted > db.seats {
    seats = Int(db.seats).with_noun("seat", "seats")
    fail calls.invalid("That would make {wanted} people, and the side room has {seats}.")
  }
}

export mutation send_back(
  user: User,
  edit db: State,
  edit tx: Tx,
  id: SessionId,
  learner_id: LearnerId,
) {
  pass = access.staff_pass(user, :volunteer)
  var session = access.session_to_change(db, pass, id)
  learner = access.learner(db, pass, learner_id)
  if not occupancy.in_room(db, pass, tx.now).has(learner) {
    fail calls.invalid("{learner.name} isn't in the side room.")
  }

  session.unseat(learner_id, tx.now)
  db.put_session(session)
}

// Takes the seat of anyone who is no longer here. That's saved, and not worked out afresh, so that
// coming back doesn't restore it.
pub fn free_lost_seats(edit db: State, pass: StaffPass, now: Moment) {
  var session = access.running_session(db, pass, now) else return
  staying = occupancy.in_room(db, pass, now).map(it => it.id)
  for id in session.seated().filter(it => not staying.has(it)) {
    session.unseat(id, now, has_left: register.last_direction(db, pass, now, id) == :left)
  }

  db.put_session(session)
}

// Returns the number of the catch-up's entry.
export mutation finish(
  user: User,
  edit db: State,
  edit tx: Tx,
  id: SessionId,
  learner_ids: List<LearnerId>,
) -> Int {
  pass = access.staff_pass(user, :volunteer)
  session = access.session_to_change(db, pass, id)
  listed = occupancy.attendees(db, pass, tx.now, session).map(it => it.id)
  if learner_ids.first_where(it => not listed.has(it)) is some(other) {
    name = access.learner(db, pass, other).name
    fail calls.invalid("{name} wasn't in this session, or has withdrawn.")
  }

  taught = Teaching { topic_id: session.topic_id, class_id: none, learner_ids }
  number = teaching.log(edit db, tx, pass, session.evening, taught)
  db.end_session(session, tx.now)
  number
}

export mutation cancel(user: User, edit db: State, edit tx: Tx, id: SessionId) {
  session = access.session_to_change(db, access.staff_pass(user, :volunteer), id)
  db.end_session(session, tx.now)
}
