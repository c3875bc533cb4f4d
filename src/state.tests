// These tests break each rule on purpose. The mutations never do, so nothing else would notice if a
// rule were weakened or removed.

import ./course { topic }
import ./entries { entry, moved, new_year, taught }
import ./roll { Stay }
import ./saved_dismissal { DismissalId }

const oak = Class { id: ClassId(1), name: "Oak", room: "Room 1" }
const elm = Class { id: ClassId(2), name: "Elm", room: "Room 2" }
const bo = Learner { id: LearnerId(1), name: "Bo", class_id: elm.id }

// This is tonight for the edits below.
const tonight = time.date(new_year)

fn State.move(edit self, take learner: Learner, class_id: ClassId?, evening: Date = tonight) {
  learner.move_to(class_id, evening)
  @put_learner(learner)
}

// Oak is in the log and has no learners, and Elm is the other way round.
fn small_center() -> State {
  var db = State { topics: [topic(1), topic(2, [1])], last_id: 3 }
  for class in [oak, elm] { db.classes.insert(class.id, class) }
  db.put_learner(bo)
  db.force(entry(0, taught(1, 1, [1])))
  db.force(entry(1, moved(1, :arrived)))
  db.force(entry(2, taught(1, none, [1])))
  db.force(Entry { ..entry(3, taught(2, none, [1])), author_id: "cy" })
  db.end_session(session(1), new_year)
  db
}

fn session(id: Int) -> Session {
  Session {
    id: SessionId(id),
    topic_id: TopicId(1),
    evening: tonight,
    starter_id: "ann",
    started_at: new_year,
  }
}

fn State.force(edit self, added: Entry) { @log.put(added.number, Private(center, added)) }

// Returns whether the rules let Ann, in this role, make an edit to the small center.
fn is_allowed(role: Role, make_edit: fn(edit State)) -> Bool {
  before = small_center()
  var after = copy before, tx = saved_state.fake_tx("ann", new_year, role.rank())
  make_edit(edit after)
  saved_state.run_rules(before, after, edit tx)
  tx.broken_rule is none
}

// Returns the roles that may make an edit.
fn who_may(make_edit: fn(edit State)) -> List<Role> {
  Role.all.filter(role => is_allowed(role, make_edit))
}

test "only a coordinator sets someone else's name" {
  expect is_allowed(:learner, db => db.names.put("ann", "Ann"))
  expect who_may(db => db.names.put("bo", "Bo")) == [:coordinator]
}

test "nobody joins the staff without a name, or loses it" {
  (role, had_name, has_name) = (each(Role.all), each(false, true), each(false, true))
  var before = small_center(), tx = saved_state.fake_tx("ann", new_year, Role.coordinator.rank())
  id = members.add_account(edit tx, "val@example.com", members.no_password(), database).id
  members.set_role(edit tx, id, role.rank(), members.allowed_by_app(), database)
  var after = copy before
  if had_name { before.names.put(id, "Val") }
  if has_name { after.names.put(id, "Val") }
  saved_state.run_rules(before, after, edit tx)
  expect (tx.broken_rule is none) == (has_name or role == :learner)
}

test "only a coordinator sets up the center" {
  expect who_may(db => db.classes.put(oak.id, Class { ..oak, room: "Hall" })) == [:coordinator]
  expect who_may(db => db.zone_name = "Asia/Tokyo") == [:coordinator]
  expect who_may(db => db.seats = 7) == [:coordinator]
  expect who_may(db => db.topics.push(topic(3))) == [:coordinator]
  expect who_may(db => db.put_learner(Learner { ..bo, account_id: "ann" })) == [:coordinator]
}

test "a learner is never removed" { expect who_may(db => db.learners.remove(bo.id)).is_empty() }

test "a topic comes after everything that it needs" {
  expect who_may(db => db.topics.reverse()).is_empty()
}

test "no entry is ever changed or removed" {
  expect who_may(db => db.log.remove(1)).is_empty()
  expect who_may(db => db.force(entry(1, moved(1, :left)))).is_empty()
}

test "an entry says who logged it and when" {
  honest = entry(4, moved(1, :left))
  expect who_may(db => db.force(Entry { ..honest, author_id: "cy" })).is_empty()
  expect who_may(db => db.force(Entry { ..honest, logged_at: new_year - 1h })).is_empty()
}

test "a volunteer logs only catch-ups, and a learner nothing" {
  expect who_may(db => db.force(entry(4, taught(1, none, [1]))))
    == [:volunteer, :tutor, :coordinator]
  for_tutors = each(taught(1, 1, [1]), moved(1, :left))
  expect who_may(db => db.force(entry(4, for_tutors))) == [:tutor, :coordinator]
}

test "an entry names only learners, classes and topics that exist" {
  unknown = each(moved(9, :left), taught(9, 1, [1]), taught(1, 9, [1]), taught(1, 1, [1, 9]))
  expect who_may(db => db.force(entry(4, unknown))).is_empty()
}

test "nothing is logged before it happens" {
  expect who_may(db => db.force(entry(4, moved(1, :left, minute: 1)))).is_empty()
  tomorrow = time.date(new_year + 24h)
  expect who_may(db => db.force(Entry { ..entry(4, taught(1, 1, [1])), evening: tomorrow }))
    .is_empty()
}

test "no teaching is logged for an evening before 2000, though it can be struck out" (
  evening: Date,
) {
  if evening > tonight { return }
  (class, replaces, is_strike_out) = each<(Int?, Int?, Bool)>(
    (1, none, false),
    (none, none, false),
    (1, 0, false),
    (none, 2, false),
    (1, 0, true),
  )
  added = Entry {
    ..entry(4, taught(1, class, [1]), replaces: replaces, is_strike_out: is_strike_out),
    evening,
  }

  expect is_allowed(:tutor, db => db.force(added)) == (evening.year >= 2000 or is_strike_out)
}

test "a volunteer corrects only their own catch-ups" {
  catch_up = taught(1, none, [1])
  expect is_allowed(:volunteer, db => db.force(entry(4, catch_up, replaces: 2)))
  not_theirs = each(0, 3)
  expect who_may(db => db.force(entry(4, catch_up, replaces: not_theirs))) == [:tutor, :coordinator]
}

test "a correction replaces an earlier entry of the same kind" {
  expect is_allowed(:tutor, db => db.force(entry(4, moved(1, :left), replaces: 1)))
  unlike = entry(4, moved(1, :left), replaces: each(2, 4, 9))
  expect who_may(db => db.force(unlike)).is_empty()
  yesterday = time.date(new_year - 24h)
  shifted = Entry { ..entry(4, moved(1, :left), replaces: 1), evening: yesterday }
  expect who_may(db => db.force(shifted)).is_empty()
}

test "only a tutor chooses a next lesson" {
  expect who_may(db => db.plans.put(oak.id, TopicId(2))) == [:tutor, :coordinator]
}

test "only a tutor dismisses a class, or undoes that" {
  last = Dismissal { id: DismissalId(3), evening: tonight, at: new_year, departures: [] }
  expect who_may(db => db.put_dismissal(elm.id, last)) == [:tutor, :coordinator]
}

test "a topic or a class that's in the log is never removed" {
  expect who_may(db => db.topics.truncate(1)).is_empty()
  expect who_may(db => db.classes.remove(oak.id)).is_empty()
}

test "no two topics share an id, now or when the next one is added" {
  id = each(2, 4)
  expect who_may(db => db.topics.push(topic(id))).is_empty()
}

test "a learner is saved once, under their own id" {
  double = Learner { ..bo, class_id: none }
  expect who_may(db => db.learners.put(LearnerId(2), Private(center, double))).is_empty()
}

test "an entry is saved under its own number" {
  expect who_may(db => db.log.put(4, Private(center, entry(3, moved(1, :left))))).is_empty()
}

test "a learner's class exists" {
  expect who_may(db => db.move(bo, ClassId(9))).is_empty()
  expect who_may(db => db.classes.remove(elm.id)).is_empty()
  expect is_allowed(:coordinator, db => {
    db.move(bo, none)
    db.classes.remove(elm.id)
  })
}

test "a change of class is never backdated" {
  newcomer = Learner { id: LearnerId(2), name: "Cy", class_id: none }
  (learner, class_id) =
    each<(Learner, ClassId?)>((bo, some(oak.id)), (bo, none), (newcomer, some(oak.id)))
  yesterday = time.date(new_year - 24h)
  expect who_may(db => db.move(learner, class_id)) == [:coordinator]
  expect who_may(db => db.move(learner, class_id, yesterday)).is_empty()
  expect who_may(db => db.put_learner(Learner { ..learner, class_id })).is_empty()

  made_up = Stay { class_id, until: yesterday }
  expect who_may(db => db.put_learner(Learner { ..learner, past_stays: [made_up] })).is_empty()
}

test "only staff run the side room" {
  staff = [Role.volunteer, :tutor, :coordinator]
  expect who_may(db => db.put_session(session(db.new_id()))) == staff
  expect who_may(db => db.end_session(session(2), new_year)) == staff
}

test "an ended session stays ended" {
  expect who_may(db => db.put_session(session(1))).is_empty()
  expect who_may(db => db.put_session(session(4))).is_empty()  // This id would be given out again.
  expect who_may(db => db.ended_sessions.remove((tonight, SessionId(1)))).is_empty()
}

test "an open session isn't replaced by another" {
  var before = small_center(), tx = saved_state.fake_tx("ann", new_year, Role.coordinator.rank())
  before.put_session(session(2))
  var after = copy before
  after.put_session(session(after.new_id()))
  saved_state.run_rules(before, after, edit tx)
  expect tx.broken_rule is not none
}
