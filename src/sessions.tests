import tasks
import server/scenarios { kill, wait }
import ./helpers { Center, at, at_sample_center, dividing_group, invite_learner, monday }
import ./people { invited }
import ./sign_ins
import ./account
import ./side_room
import ./board

test "a session shows its topic, its starter and its people, and changes nothing else"
    with scenarios {
  at_sample_center(center => {
    (val, _) = invited("val", :volunteer)
    wait(5m)
    (before, record) = (center.tina.send(Server.board.tonight()), center.record_of("Amina Yusuf"))
    _ = val.send(Server.sessions.start(center.topic["Dividing"], center.ids(dividing_group)))
    if each(false, true) {
      kill()
      scenarios.start([])
    }

    after = center.tina.send(Server.board.tonight())
    shown = after.session else never
    expect shown.title == "Dividing" and shown.starter == "val" and shown.is_running
    expect shown.evening == monday and shown.started_at == at(19, 5)
    expect center.in_room() == dividing_group
    expect board.Board { ..after, session: none } == before
    expect center.record_of("Amina Yusuf") == record
  })
}

test "only people who are here, have the gap and fit can be taken" with scenarios {
  at_sample_center(center => {
    center.set_seats(3)
    center.move("Rosa Delgado", none)
    (topic, names, reason) = each<(Text, List<Text>, Text)>(
      ("Fractions", [], "Choose at least one person to take."),
      ("Fractions", ["Bilal Hussain", "Ivan Petrov"], "Ivan Petrov isn't in the building."),
      ("Fractions", ["Rosa Delgado"], "Rosa Delgado isn't in the building."),
      ("Fractions", ["Priya Nair"], "Priya Nair has no gap for Fractions."),
      ("Fractions", ["Bilal Hussain", "Bilal Hussain"], "Someone is listed twice."),
      ("Dividing", dividing_group, "That would make 4 people, and the side room has 3 seats."),
    )

    before = center.tina.send(Server.board.tonight())
    expect center.start_session(topic, names) fails e and e.message == reason
    expect center.tina.send(Server.board.tonight()) == before
    expect center.start_session("Dividing", dividing_group[..3]) succeeds
  })
}

test "of two people who start at once, one opens a session and the other is told its topic"
    with scenarios {
  at_sample_center(center => {
    simulate(only: [], () => {
      replies = tasks.map_index(2, i => if i == 0 {
        center.admin.post_call(
          Server.sessions.start(center.topic["Dividing"], center.ids(dividing_group))
        )
      } else {
        center.tina.post_call(Server.sessions.start(center.topic["Fractions"], center.ids([
          "Rosa Delgado",
        ])))
      })

      title = (center.session() else never).title
      (winner, loser) = if title == "Dividing" { (0, 1) } else { (1, 0) }
      expect replies[winner].status() == 200
      expect replies[loser].contains("The session on {title} is still open.")
      expect center.in_room().size == [4, 1][winner]
    })
  })
}

test "cancelling frees the room and logs nothing, and can't reach a later session" with scenarios {
  at_sample_center(center => {
    before = center.tina.send(Server.board.tonight())
    first = center.start_session("Dividing", dividing_group)
    center.admin.send(Server.sessions.cancel(first))
    expect center.tina.send(Server.board.tonight()) == before

    _ = center.start_session("Rounding", ["Sean Doyle"])
    expect center.admin.send(Server.sessions.cancel(first)) fails e
      and e.message == "That session has already ended."
    expect center.add_to(first, "Lucia Romero") fails e
      and e.message == "That session has already ended."
    expect center.send_back(first, "Sean Doyle") fails e
      and e.message == "That session has already ended."
    expect center.in_room() == ["Sean Doyle"]
  })
}

test "a forgotten session has nobody in the room, and holds up the next" with scenarios {
  at_sample_center(center => {
    id = center.start_session("Dividing", dividing_group)
    wait(23h)
    center.arrive(["Amina Yusuf"])
    shown = center.session() else never
    expect shown.evening == monday and not shown.is_running and shown.occupants.is_empty()
    expect center.add_to(id, "Amina Yusuf") fails e
      and e.message == "That session's evening is over. Finish or cancel it."
    expect center.send_back(id, "Amina Yusuf") fails e
      and e.message == "Amina Yusuf isn't in the side room."
    expect center.start_session("Time and timetables", ["Amina Yusuf"]) fails e
      and e.message == "The session on Dividing is still open. Finish or cancel that first."
  })
}

test "a session still names its starter once their account is given to a learner" with scenarios {
  at_sample_center(center => {
    (val, id) = invited("val", :volunteer)
    _ = val.send(Server.sessions.start(center.topic["Dividing"], center.ids(dividing_group)))
    center.admin.send(Server.people.set_role(id, :learner))
    center.admin.send(Server.sign_ins.invite(center.learner["Wei Zhang"], "val@example.com"))
    expect center.session()?.starter == "val"
  })
}

test "someone is added on the same conditions as at the start" with scenarios {
  at_sample_center(center => {
    center.set_seats(4)
    id = center.start_session("Dividing", dividing_group)
    center.arrive(["Joanne Pike"])
    (name, reason) = each(
      ("Joanne Pike", "That would make 5 people, and the side room has 4 seats."),
      ("Terry Walsh", "Terry Walsh isn't in the building."),
      ("Priya Nair", "Priya Nair has no gap for Dividing."),
      ("Kofi Mensah", "Kofi Mensah is already in the side room."),
    )

    expect center.add_to(id, name) fails e and e.message == reason
    center.send_back(id, "Kofi Mensah")
    center.add_to(id, "Joanne Pike")
    expect center.in_room() == ["Amina Yusuf", "Grace Okafor", "Farid Rahimi", "Joanne Pike"]
  })
}

test "of two people who fill the last seat at once, one is refused" with scenarios {
  at_sample_center(center => {
    center.set_seats(3)
    id = center.start_session("Dividing", dividing_group[..2])
    simulate(only: [], () => {
      (staff, ids) = ([copy center.tina, copy center.admin], center.ids(dividing_group[2..]))
      replies = tasks.map_index(2, i => staff[i].post_call(Server.sessions.add(id, ids[i])))
      expect replies.count(it => it.contains("the side room has 3 seats")) == 1
      expect center.in_room().size == 3
    })
  })
}

type WayOut = leaving | struck_out | given_to_another | made_a_departure | withdrawn

test "whoever stops being here loses their seat, and coming back doesn't restore it"
    with scenarios {
  at_sample_center(center => {
    id = center.start_session("Dividing", ["Farid Rahimi"])
    (farid, arrival) = ("Farid Rahimi", "Farid Rahimi arrived")
    way = WayOut.all[each(0..5)]
    match way {
      :leaving => center.leave(farid)
      :struck_out => center.strike_out(arrival)
      :given_to_another => center.correct_to(arrival, "Priya Nair", :arrived, at(18, 30))
      :made_a_departure => center.correct_to(arrival, farid, :left, at(18, 30))
      :withdrawn => center.move("Farid Rahimi", none)
    }

    expect center.in_room() == [] and center.head_count() == 15
    match way {
      :withdrawn => center.move("Farid Rahimi", "Oak")
      :struck_out => center.correct_to(arrival, farid, :arrived, at(18, 30))
      else => center.come_back(farid)
    }

    expect center.in_room() == [] and center.head_count() == 16
    center.add_to(id, farid)
    expect center.in_room() == [farid]
  })
}

test "nobody is turned out by fewer seats, a closed gap, another class or a corrected time"
    with scenarios {
  at_sample_center(center => {
    _ = center.start_session("Dividing", dividing_group)
    center.set_seats(2)
    _ = center.catch_up("Dividing", ["Amina Yusuf"])
    center.move("Kofi Mensah", "Oak")
    center.correct_to("Grace Okafor arrived", "Grace Okafor", :arrived, at(18, 0))
    expect center.in_room() == dividing_group
  })
}

test "putting the time zone right doesn't leave anyone in the side room tomorrow" with scenarios {
  at_sample_center(center => {
    wait(6h)  // It's 7 on Monday evening in Chicago, but Tuesday in UTC.
    center.arrive(["Amina Yusuf"])
    id = center.start_session("Dividing", ["Amina Yusuf"])
    center.set_zone("America/Chicago")
    expect center.in_room() == []
    expect center.finish(id, ["Amina Yusuf"]) fails e
      and e.message == "That evening hasn't come yet."
    wait(23h)
    center.arrive(["Amina Yusuf"])
    expect center.in_room() == [] and center.session()?.is_running == false
  })
}

test "a learner can't ask about a session, or do anything to one" with scenarios {
  at_sample_center(center => {
    amina = invite_learner(center.admin, center.learner["Amina Yusuf"], "Amina")
    (dividing, ids) = (center.topic["Dividing"], center.ids(dividing_group))
    expect amina.send(Server.sessions.start(dividing, ids)) fails e and e.kind is :forbidden

    record = amina.send(Server.account.my_record())
    id = center.start_session("Dividing", dividing_group[..3])
    replies = [
      amina.post_call(Server.side_room.current()),
      amina.post_call(Server.side_room.who_is_in()),
      amina.post_call(Server.side_room.group(dividing)),
      amina.post_call(Server.sessions.add(id, ids[3])),
      amina.post_call(Server.sessions.send_back(id, ids[0])),
      amina.post_call(Server.sessions.finish(id, ids[..1])),
      amina.post_call(Server.sessions.cancel(id)),
    ]

    expect replies.all(it => it.contains("That's only for the center's staff."))
    expect center.in_room() == dividing_group[..3]
    expect amina.send(Server.account.my_record()) == record
  })
}

test "someone whose arrival a new time zone puts in last night loses their seat" with scenarios {
  at_sample_center(center => {
    wait(6h)  // It's still Monday in Chicago.
    center.arrive(["Amina Yusuf"])
    wait(9h)
    _ = center.start_session("Dividing", ["Amina Yusuf"])
    center.set_zone("America/Chicago")
    center.arrive(["Amina Yusuf"])
    expect center.in_room() == [] and center.session()?.is_running == true
  })
}
