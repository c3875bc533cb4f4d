import server/access_test { Customer }
import server/scenarios { anonymous }
import server/two_worlds
import ./account { signed_in }
import ./main { play }
import ./people { invited }

// This fails if a learner can see or change what's another's, or if anyone can use what's only for
// a higher role. It finds each export by itself.
test "each route keeps learners apart, and refuses the roles that it isn't for" with scenarios {
  set_time_limit(5m)
  access_test.run(play, set_up_users, [:shared("/_calls/reset/*")])
}

// This plays a scene twice, changing only a secret, and fails if any route then sends an outsider
// something different.
test "only a coordinator can tell what someone's email address is" with scenarios {
  set_time_limit(5m)
  two_worlds.run(play, worlds => {
    (admin, (bo, _)) = (signed_in("admin"), invited("bo", :tutor))
    _ = worlds.secretly_either(
      owner: admin,
      outsiders: [bo, anonymous()],
      () => admin.post_call(Server.people.invite("Ann", "ann@example.com", :volunteer)),
      () => admin.post_call(Server.people.invite("Ann", "amy@example.com", :volunteer)),
    )
  })
}

// Each role is refused everything but these, so a route that's added later is tested too.
const for_everyone = "/_calls/account/* /_calls/reset/* /_calls/session /_calls/sign_out"

const for_volunteers = """
  {for_everyone} /_calls/classes/list /_calls/learners/list /_calls/learners/record_of
  /_calls/board/tonight /_calls/register/tonight /_calls/teaching/log_catch_up
  /_calls/side_room/* /_calls/logbook/* /_calls/topics/list
  /_calls/corrections/strike_out /_calls/corrections/correct_teaching
  """

const for_tutors = """
  {for_volunteers} /_calls/register/* /_calls/teaching/* /_calls/corrections/*
  """

const staff_only: List<Text> = [
  "/_calls/board/*",
  "/_calls/classes/*",
  "/_calls/corrections/*",
  "/_calls/learners/*",
  "/_calls/logbook/*",
  "/_calls/people/*",
  "/_calls/register/*",
  "/_calls/sample/*",
  "/_calls/side_room/*",
  "/_calls/sign_ins/*",
  "/_calls/teaching/*",
  "/_calls/time_zone/*",
  "/_calls/topics/*",
]

// This is called for each of two learners, on one server.
fn set_up_users(name: Str) -> Customer {
  admin = signed_in("admin")
  ((learner, _), (signed_out, _)) = (invited(name), invited("old-{name}"))
  expect signed_out.post("/_calls/sign_out", "").status() == 204
  (tutor, _) = invited("tutor-{name}", :tutor)
  (volunteer, _) = invited("volunteer-{name}", :volunteer)
  (leaver, leaver_id) = invited("left-{name}", :tutor)
  Customer {
    people: [learner],
    staff: [copy admin, copy tutor, copy volunteer],
    staff_only,
    refused: [
      (signed_out, "/_calls/account/me"),
      (volunteer, "/_calls/* except {for_volunteers}"),
      (tutor, "/_calls/* except {for_tutors}"),
    ],
    leavers: [(leaver, admin.new_call(Server.people.set_disabled(leaver_id, true)))],
  }
}
