import calls { Edit, Seen }
import server/access_test { Customer }
import server/scenarios { TestClient, anonymous }
import server/two_worlds
import ./account { signed_in }
import ./classes { ClassDetails }
import ./corrections { MovementFacts, TeachingFacts }
import ./dismissals
import ./entries { Direction }
import ./helpers { Center, at, invite_learner, monday, small_center }
import ./learners { LearnerDetails }
import ./main { play }
import ./people { invited }
import ./register
import ./sample
import ./saved_dismissal { DismissalId }
import ./seating { SessionId }
import ./seats
import ./teaching
import ./time_zone
import ./topics { TopicDetails }
import ./sessions

// This fails if a learner can see or change what's another's, or if anyone can use what's only for
// a higher role. It finds each export by itself.
test "each route keeps learners apart, and refuses the roles that it isn't for" with scenarios {
  set_time_limit(5m)
  access_test.run(with_course, set_up_users, [:shared("/_calls/reset/*")])
}

// This plays a scene twice, changing only a secret, and fails if any route then sends an outsider
// something different.
test "only a coordinator can tell what someone's email address is" with scenarios {
  set_time_limit(5m)
  two_worlds.run(play, worlds => {
    center = small_center()
    admin = center.admin
    _ = worlds.secretly_either(
      owner: admin,
      outsiders: [center.tina, anonymous()],
      () => admin.post_call(Server.people.invite("Ann", "ann@example.com", :volunteer)),
      () => admin.post_call(Server.people.invite("Ann", "amy@example.com", :volunteer)),
    )

    for outsider in [center.tina, anonymous()] { try_remaining_calls(center, outsider) }

    // A tutor may run a session, so those calls have to be compared when they work too.
    center.start_evening()
    center.tina.send(Server.sessions.cancel(center.start_session("Division", ["Bo"])))
    id = center.start_session("Division", ["Bo"])
    center.add_to(id, "Ed")
    center.send_back(id, "Ed")
    _ = center.finish(id, ["Bo"])
  })
}

test "a learner can't tell whether a classmate came, or what they were taught" with scenarios {
  set_time_limit(10m)
  two_worlds.run(play, worlds => {
    center = small_center()
    bo = center.sign_in("Bo")
    (elm, money) = (center.class["Elm"], center.topic["Money"])
    (ann_id, bo_id) = (center.learner["Ann"], center.learner["Bo"])
    _ = worlds.secretly_either(
      owner: center.tina,
      outsiders: [bo, anonymous()],
      () => {
        center.arrive(["Ann"])
        _ = center.catch_up("Time", ["Cy"])
        center.tina.post_call(Server.teaching.log_lesson(elm, money, [ann_id, bo_id]))
      },
      () => center.tina.post_call(Server.teaching.log_lesson(elm, money, [bo_id])),
    )

    for outsider in [bo, anonymous()] { try_remaining_calls(center, outsider) }
  })
}

test "a learner can't tell whether there's a session, even one that they're in" with scenarios {
  set_time_limit(10m)
  two_worlds.run(play, worlds => {
    center = small_center()
    center.start_evening()
    bo = center.sign_in("Bo")
    group = center.ids(["Bo", "Ed"])
    _ = worlds.secretly_either(
      owner: center.tina,
      outsiders: [bo, anonymous()],
      () => center.tina.post_call(Server.sessions.start(center.topic["Division"], group)),
      () => {
        id = center.start_session("Money", ["Ann"])
        expect id == SessionId(first_free_id(center))
        center.tina.post_call(Server.sessions.cancel(id))
      },
    )

    for outsider in [bo, anonymous()] { try_remaining_calls(center, outsider) }
  })
}

test "a learner can't tell why an entry was taken from them, or who has it now" with scenarios {
  set_time_limit(10m)
  two_worlds.run(play, worlds => {
    center = small_center()
    bo = center.sign_in("Bo")
    center.arrive(["Bo"])
    _ = worlds.secretly_either(
      owner: center.tina,
      outsiders: [bo],
      () => center.tina.post_call(
        Server.corrections.correct_movement(1, moved(center, "Ann", :arrived), "Ann")
      ),
      () => {
        center.change_learner("Cy", LearnerDetails { name: "Abe", class_id: none })
        center.tina.post_call(
          Server.corrections.correct_movement(1, moved(center, "Cy", :left), "Cy has quit")
        )
      },
    )

    try_remaining_calls(center, bo)
  })
}

fn moved(center: Center, name: Str, direction: Direction) -> MovementFacts {
  MovementFacts { learner_id: center.learner[name], direction, time: at(0, 0) }
}

// All ids come from one counter, so the center's first session or dismissal gets this one.
fn first_free_id(center: Center) -> Int { Int(center.learner.values().max() else never) + 1 }

// Each of these has to be refused. `two_worlds` can't make up their arguments by itself.
fn try_remaining_calls(center: Center, outsider: TestClient) {
  expect outsider.send(Server.sample.load(false)) fails _
  expect outsider.send(Server.time_zone.update(Edit.of("UTC", "Asia/Tokyo"))) fails _

  (division, elm, bo) = (center.topic["Division"], center.class["Elm"], center.learner["Bo"])
  session = SessionId(first_free_id(center))
  expect outsider.send(Server.sessions.start(division, [bo])) fails _
  expect outsider.send(Server.sessions.add(session, bo)) fails _
  expect outsider.send(Server.sessions.send_back(session, bo)) fails _
  expect outsider.send(Server.sessions.finish(session, [bo])) fails _
  expect outsider.send(Server.sessions.cancel(session)) fails _

  expect outsider.send(Server.dismissals.dismiss(elm, monday, [bo])) fails _
  expect outsider.send(Server.dismissals.undo(elm, DismissalId(first_free_id(center)))) fails _

  facts = TeachingFacts { evening: monday, topic_id: division, class_id: none, learner_ids: [bo] }
  expect outsider.send(Server.corrections.correct_teaching(1, facts, "A slip")) fails _
}

// Each role is refused everything but these, so a route that's added later is tested too.
const for_everyone = "/_calls/account/* /_calls/reset/* /_calls/session /_calls/sign_out"

const for_volunteers = """
  {for_everyone} /_calls/classes/list /_calls/learners/list /_calls/learners/record_of
  /_calls/board/tonight /_calls/register/tonight /_calls/teaching/log_catch_up
  /_calls/sessions/* /_calls/side_room/* /_calls/logbook/* /_calls/topics/list
  /_calls/corrections/strike_out /_calls/corrections/correct_teaching
  """

const for_tutors = """
  {for_volunteers} /_calls/register/* /_calls/teaching/* /_calls/corrections/*
  /_calls/dismissals/*
  """

const staff_only: List<Text> = [
  "/_calls/board/*",
  "/_calls/classes/*",
  "/_calls/corrections/*",
  "/_calls/dismissals/*",
  "/_calls/learners/*",
  "/_calls/logbook/*",
  "/_calls/people/*",
  "/_calls/register/*",
  "/_calls/sample/*",
  "/_calls/seats/*",
  "/_calls/sessions/*",
  "/_calls/side_room/*",
  "/_calls/sign_ins/*",
  "/_calls/teaching/*",
  "/_calls/time_zone/*",
  "/_calls/topics/*",
]

// Every learner sees the same course, so it's made once for the server.
fn with_course(scene: fn()) {
  play(() => {
    admin = signed_in("admin")
    var needs = List<TopicId>()
    for title in ["Adding", "Multiplying", "Dividing"] {
      needs.push(admin.send(Server.topics.add(TopicDetails { title, needs })))
    }

    scene()
  })
}

// This is called for each of two learners, on one server.
fn set_up_users(name: Str) -> Customer {
  admin = signed_in("admin")
  (learner, (signed_out, _)) = (learner_with_history(admin, name), invited("old-{name}"))
  expect signed_out.post("/_calls/sign_out", "").status() == 204
  (tutor, _) = invited("tutor-{name}", :tutor)
  (volunteer, _) = invited("volunteer-{name}", :volunteer)
  (leaver, leaver_id) = invited("left-{name}", :tutor)
  add_and_remove_topic(admin)
  change_seats(admin)
  run_evening(admin, name)
  Customer {
    people: [learner],
    staff: [copy admin, copy tutor, copy volunteer],
    staff_only,
    refused: [
      (signed_out, "/_calls/account/me"),
      (volunteer, "/_calls/* except {for_volunteers}"),
      (tutor, "/_calls/* except {for_tutors}"),
    ],
    leavers: [(leaver, admin.new_call(Server.people.set_disabled(leaver_id, true)))],
  }
}

fn learner_with_history(admin: TestClient, name: Str) -> TestClient {
  topic_ids = admin.send(Server.topics.list()).map(it => it.id)
  class_id = admin.send(Server.classes.add(ClassDetails { name: "{name}'s class", room: "Hall" }))
  id = admin.send(Server.learners.add(LearnerDetails { name, class_id }))
  arrival = admin.send(Server.register.arrive(id))
  _ = admin.send(Server.register.leave(id))
  facts = MovementFacts { learner_id: id, direction: :arrived, time: at(0, 0) }
  _ = admin.send(Server.corrections.correct_movement(arrival, facts, "Wrong time"))
  _ = admin.send(Server.teaching.log_lesson(class_id, topic_ids[0], [id]))
  _ = admin.send(Server.teaching.log_catch_up(topic_ids[1], [id]))
  invite_learner(admin, id, name)
}

// Without these calls to copy, the test guesses at other topics' ids.
fn add_and_remove_topic(admin: TestClient) {
  ids = admin.send(Server.topics.list()).map(it => it.id)
  spare = admin.send(Server.topics.add(TopicDetails { title: "Spare", needs: ids[..2] }))
  admin.send(Server.topics.move(spare, ids[2]))
  admin.send(Server.topics.remove(Seen.of(admin.send(Server.topics.list())[2])))
}

// Without this call to copy, the test has to guess how many seats there were.
fn change_seats(admin: TestClient) {
  count = admin.send(Server.seats.count())
  _ = admin.send(Server.seats.update(Edit.of(count, count)))
}

// The learner misses a lesson, goes to the side room for it, and is dismissed. Each of these calls
// only works once, so they have to come last in the set-up.
fn run_evening(admin: TestClient, name: Str) {
  learner =
    copy (admin.send(Server.learners.list()).first_where(it => it.details.name == name) else never)
  (id, class_id) = (learner.id, learner.details.class_id else never)
  topic_id = admin.send(Server.topics.list())[2].id
  classmate =
    admin.send(Server.learners.add(LearnerDetails { name: "{name}'s classmate", class_id }))
  _ = admin.send(Server.teaching.log_lesson(class_id, topic_id, [classmate]))
  _ = admin.send(Server.register.arrive(id, true))

  admin.send(Server.sessions.cancel(admin.send(Server.sessions.start(topic_id, [id]))))
  session = admin.send(Server.sessions.start(topic_id, [id]))
  admin.send(Server.sessions.send_back(session, id))
  admin.send(Server.sessions.add(session, id))
  catch_up = admin.send(Server.sessions.finish(session, [id]))
  _ = admin.send(Server.corrections.strike_out(catch_up, "A slip"))

  last = admin.send(Server.dismissals.dismiss(class_id, monday, [id]))
  admin.send(Server.dismissals.undo(class_id, last))
}
