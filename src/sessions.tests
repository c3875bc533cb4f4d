import tasks
import time
import server/scenarios { TestClient, kill, wait }
import ./helpers { Center, at_sample_center, dividing_group, monday }
import ./people { invited }
import ./sign_ins

test "a session shows its topic, its starter and its people, and changes nothing else"
    with scenarios {
  at_sample_center(center => {
    (val, _) = invited("val", :volunteer)
    wait(5m)
    (before, record) = (center.tina.send(Server.board.tonight()), center.record_of("Amina Yusuf"))
    _ = val.send(Server.sessions.start(center.topic["Dividing"], center.ids(dividing_group)))
    if each(false, true) {
      kill()
      scenarios.start([])
    }

    after = center.tina.send(Server.board.tonight())
    shown = after.session else never
    expect shown.title == "Dividing" and shown.starter == "val" and shown.is_running
    expect shown.evening == monday and shown.started_at == time.TimeOfDay.of(19, 5, 0)
    expect center.in_room() == dividing_group
    expect board.Board { ..after, session: none } == before
    expect center.record_of("Amina Yusuf") == record
  })
}

test "only people who are here, have the gap and fit can be taken" with scenarios {
  at_sample_center(center => {
    center.set_seats(3)
    center.move("Rosa Delgado", none)
    (topic, names, reason) = each<(Text, List<Text>, Text)>(
      ("Fractions", [], "Choose at least one person to take."),
      ("Fractions", ["Bilal Hussain", "Ivan Petrov"], "Ivan Petrov isn't in the building."),
      ("Fractions", ["Rosa Delgado"], "Rosa Delgado isn't in the building."),
      ("Fractions", ["Priya Nair"], "Priya Nair has no gap for Fractions."),
      ("Fractions", ["Bilal Hussain", "Bilal Hussain"], "Someone is listed twice."),
      ("Dividing", dividing_group, "That would make 4 people, and the side room has 3 seats."),
    )

    before = center.tina.send(Server.board.tonight())
    expect center.start_session(topic, names) fails e and e.message == reason
    expect center.tina.send(Server.board.tonight()) == before
    expect center.start_session("Dividing", dividing_group[..3]) succeeds
  })
}

test "of two people who start at once, one opens a session and the other is told its topic"
    with scenarios {
  at_sample_center(center => {
    simulate(only: [], () => {
      replies = tasks.map_index(2, i => if i == 0 {
        center.admin.post_call(
          Server.sessions.start(center.topic["Dividing"], center.ids(dividing_group))
        )
      } else {
        center.tina.post_call(Server.sessions.start(center.topic["Fractions"], center.ids([
          "Rosa Delgado",
        ])))
      })

      title = (center.session() else never).title
      (winner, loser) = if title == "Dividing" { (0, 1) } else { (1, 0) }
      expect replies[winner].status() == 200
      expect replies[loser].contains("The session on {title} is still open.")
      expect center.in_room().size == [4, 1][winner]
    })
  })
}

test "cancelling frees the room and logs nothing, and can't reach a later session" with scenarios {
  at_sample_center(center => {
    before = center.tina.send(Server.board.tonight())
    first = center.start_session("Dividing", dividing_group)
    center.admin.send(Server.sessions.cancel(first))
    expect center.tina.send(Server.board.tonight()) == before

    _ = center.start_session("Rounding", ["Sean Doyle"])
    expect center.admin.send(Server.sessions.cancel(first)) fails e
      and e.message == "That session has already ended."
    expect center.in_room() == ["Sean Doyle"]
  })
}

test "a forgotten session has nobody in the room, and holds up the next" with scenarios {
  at_sample_center(center => {
    _ = center.start_session("Dividing", dividing_group)
    wait(23h)
    center.arrive(["Amina Yusuf"])
    shown = center.session() else never
    expect shown.evening == monday and not shown.is_running and shown.occupants.is_empty()
    expect center.start_session("Time and timetables", ["Amina Yusuf"]) fails e
      and e.message == "The session on Dividing is still open. Finish or cancel that first."
  })
}

test "a session still names its starter once their account is given to a learner" with scenarios {
  at_sample_center(center => {
    (val, id) = invited("val", :volunteer)
    _ = val.send(Server.sessions.start(center.topic["Dividing"], center.ids(dividing_group)))
    center.admin.send(Server.people.set_role(id, :learner))
    center.admin.send(Server.sign_ins.invite(center.learner["Wei Zhang"], "val@example.com"))
    expect center.session()?.starter == "val"
  })
}
