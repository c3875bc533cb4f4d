// Running a session in the side room. Any of the staff may do all of this.
import calls
import server/backend { Tx, User }
import ./access { StaffPass }
import ./building
import ./course { TopicId }
import ./entries { Teaching }
import ./occupancy
import ./roll { LearnerId }
import ./seating { Session, SessionId }
import ./state { State }
import ./teaching
import ./whole_log

export mutation start(
  user: User,
  edit db: State,
  edit tx: Tx,
  topic_id: TopicId,
  learner_ids: List<LearnerId>,
) -> SessionId {
  claim identical(db.log, old db.log)
  claim if succeeds {
    (old db).open_session is none
      and 1 <= learner_ids.size <= db.seats
      and db.session() is some(it)
      and it.id == result
      and it.topic_id == topic_id
      and it.visits.map(visit => visit.learner_id) == learner_ids
  }

  claim if succeeds and (old db).is_valid() {
    every id in learner_ids { may_be_taken(old db, tx.now, id, topic_id) }
  }

  pass = access.staff_pass(user, :volunteer)
  if access.open_session(db, pass) is some(other) {
    title = access.title_of(db, pass, other)
    fail calls.invalid("The session on {title} is still open. Finish or cancel that first.")
  }

  if learner_ids.is_empty() { fail calls.invalid("Choose at least one person to take.") }
  check_can_take(db, pass, tx.now, topic_id, learner_ids)

  id = SessionId(db.new_id())
  evening = db.clock().evening_of(tx.now)
  var session = Session { id, topic_id, evening, starter_id: tx.user_id, started_at: tx.now }
  session.seat(learner_ids, tx.now)
  db.put_session(session)
  id
}

export mutation add(user: User, edit db: State, edit tx: Tx, id: SessionId, learner_id: LearnerId) {
  claim changes_only_its_people(old db, db)
  claim if succeeds and (old db).is_valid() {
    (old db).session() is some(it)
      and it.id == id
      and may_be_taken(old db, tx.now, learner_id, it.topic_id)
  }

  pass = access.staff_pass(user, :volunteer)
  var session = access.session_to_change(db, pass, id)
  if not session.is_tonights(db.clock(), tx.now) {
    fail calls.invalid("That session's evening is over. Finish or cancel it.")
  }

  if session.seated().has(learner_id) {
    fail calls.invalid("{access.learner(db, pass, learner_id).name} is already in the side room.")
  }

  check_can_take(db, pass, tx.now, session.topic_id, [learner_id])
  session.seat([learner_id], tx.now)
  db.put_session(session)
}

// In particular, the log is as it was, so no gap closes.
spec fn changes_only_its_people(before: State, after: State) -> Bool {
  after.differs_only_in_session(before) and after.session()?.id == before.session()?.id
}

spec fn may_be_taken(db: State, now: Moment, id: LearnerId, topic_id: TopicId) -> Bool {
  whole_log.is_in_building(db, now, id)
    and db.learner_at(id) is some(learner)
    and whole_log.has_gap(db, learner, topic_id)
}

fn check_can_take(db: State, pass: StaffPass, now: Moment, topic_id: TopicId, ids: [LearnerId]) {
  claim if succeeds { ids.size <= db.seats }
  claim if succeeds and db.is_valid() {
    every id in ids { may_be_taken(db, now, id, topic_id) }
  }

  if Set.of(ids).size < ids.size { fail calls.invalid("Someone is listed twice.") }

  (topic, progress) = (access.topic(db, pass, topic_id), access.progress(db, pass))
  here = building.who_is_here(db, pass, now, access.learners(db, pass))
  for id in ids {
    learner = access.learner(db, pass, id)
    if not here.has(learner) { fail calls.invalid("{learner.name} isn't in the building.") }
    if not progress.has_gap(learner, topic_id) {
      fail calls.invalid("{learner.name} has no gap for {topic.title}.")
    }
  }

  wanted = occupancy.in_room(db, pass, now).size + ids.size
  if wanted > db.seats {
    seats = Int(db.seats).with_noun("seat", "seats")
    fail calls.invalid("That would make {wanted} people, and the side room has {seats}.")
  }
}

export mutation send_back(
  user: User,
  edit db: State,
  edit tx: Tx,
  id: SessionId,
  learner_id: LearnerId,
) {
  claim changes_only_its_people(old db, db)
  claim if succeeds { (old db).session()?.id == id }

  pass = access.staff_pass(user, :volunteer)
  var session = access.session_to_change(db, pass, id)
  learner = access.learner(db, pass, learner_id)
  if not occupancy.in_room(db, pass, tx.now).has(learner) {
    fail calls.invalid("{learner.name} isn't in the side room.")
  }

  session.unseat(learner_id, tx.now)
  db.put_session(session)
}

// Takes the seat of anyone who is no longer here. That's saved, and not worked out afresh, so that
// coming back doesn't restore it.
pub fn free_lost_seats(edit db: State, pass: StaffPass, now: Moment) {
  claim changes_only_its_people(old db, db)

  var session = access.running_session(db, pass, now) else return
  staying = occupancy.in_room(db, pass, now).map(it => it.id)
  for id in session.seated().filter(it => not staying.has(it)) {
    session.unseat(id, now, has_left: building.last_direction(db, pass, now, id) == :left)
  }

  db.put_session(session)
}

// Returns the number of the catch-up's entry.
export mutation finish(
  user: User,
  edit db: State,
  edit tx: Tx,
  id: SessionId,
  learner_ids: List<LearnerId>,
) -> Int {
  // It ends the session that was open, and logs just this one catch-up.
  claim if succeeds {
    (old db).session() is some(held)
      and held.id == id
      and db.open_session is none
      and (old db).log.row(result) is none
      and db.log.differs_only_at(old db.log, result)
      and db.entry_at(result) is some(added)
      and added.evening == held.evening
      and added.author_id == tx.user_id
      and added.logged_at == tx.now
      and added.event
        == :teaching(Teaching { topic_id: held.topic_id, class_id: none, learner_ids })
  }

  pass = access.staff_pass(user, :volunteer)
  session = access.session_to_change(db, pass, id)
  listed = occupancy.attendees(db, pass, tx.now, session).map(it => it.id)
  if learner_ids.first_where(it => not listed.has(it)) is some(other) {
    name = access.learner(db, pass, other).name
    fail calls.invalid("{name} wasn't in this session, or has withdrawn.")
  }

  taught = Teaching { topic_id: session.topic_id, class_id: none, learner_ids }
  number = teaching.log(edit db, tx, pass, session.evening, taught)
  db.end_session(session, tx.now)
  number
}

export mutation cancel(user: User, edit db: State, edit tx: Tx, id: SessionId) {
  claim identical(db.log, old db.log)
  claim if succeeds { (old db).session()?.id == id and db.open_session is none }

  session = access.session_to_change(db, access.staff_pass(user, :volunteer), id)
  db.end_session(session, tx.now)
}
