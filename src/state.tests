// These tests break each rule on purpose. The mutations never do, so nothing else would notice if a
// rule were weakened or removed.

import ./course { topic }

const oak = Class { id: ClassId(1), name: "Oak", room: "Room 1" }
const bo = Learner { id: LearnerId(1), name: "Bo", class_id: oak.id }

fn small_center() -> State {
  var db = State { topics: [topic(1), topic(2, [1])] }
  db.classes.insert(oak.id, oak)
  db.put_learner(bo)
  db
}

// Returns whether the rules let Ann, in this role, make an edit to the small center.
fn is_allowed(role: Role, make_edit: fn(edit State)) -> Bool {
  before = small_center()
  var after = copy before, tx = saved_state.fake_tx("ann", Moment.epoch(), role.rank())
  make_edit(edit after)
  saved_state.run_rules(before, after, edit tx)
  tx.broken_rule is none
}

// Returns the roles that may make an edit.
fn who_may(make_edit: fn(edit State)) -> List<Role> {
  Role.all.filter(role => is_allowed(role, make_edit))
}

test "only a coordinator sets someone else's name" {
  expect is_allowed(:learner, db => db.names.put("ann", "Ann"))
  expect who_may(db => db.names.put("bo", "Bo")) == [:coordinator]
}

test "only a coordinator sets up the center" {
  expect who_may(db => db.classes.put(oak.id, Class { ..oak, room: "Hall" })) == [:coordinator]
  expect who_may(db => db.zone_name = "Asia/Tokyo") == [:coordinator]
  expect who_may(db => db.topics.push(topic(3))) == [:coordinator]
  expect who_may(db => db.put_learner(Learner { ..bo, account_id: "ann" })) == [:coordinator]
}

test "a learner is never removed" { expect who_may(db => db.learners.remove(bo.id)).is_empty() }

test "a topic comes after everything that it needs" {
  expect who_may(db => db.topics.reverse()).is_empty()
}
