// Whom Finish lists and ticks, and the catch-up that it logs.
import tasks
import server/scenarios { wait }
import ./board
import ./helpers { Center, at, at_center, at_sample_center, dividing_group }
import ./logbook
import ./occupancy { SeatStatus }
import ./people { invited }
import ./sessions
import ./side_room
import ./corrections

fn listed(center: Center) -> List<(Text, SeatStatus)> {
  current = center.tina.send(Server.side_room.current()) else never
  current.attendees.map(it => (it.name, it.whereabouts))
}

test "finishing logs one catch-up in the finisher's name, and frees the room" with scenarios {
  at_sample_center(center => {
    (val, _) = invited("val", :volunteer)
    id = center.start_session("Dividing", dividing_group)
    before = center.log_size()
    number = val.send(Server.sessions.finish(id, center.ids(dividing_group[1..])))

    line = center.tina.send(Server.logbook.history(number)).line
    expect line.what == "Catch-up on Dividing" and line.author == "val"
    expect line.taught_to == "Farid Rahimi, Grace Okafor, Kofi Mensah"
    expect center.log_size() == before + 1 and center.session() is none
    expect center.group("Dividing") == ["Amina Yusuf"]
  })
}

test "Finish takes at least one person, and only those that it lists" with scenarios {
  at_sample_center(center => {
    id = center.start_session("Dividing", dividing_group[..3])
    center.move("Kofi Mensah", none)
    (names, reason) = each<(List<Text>, Text)>(
      ([], "Choose at least one person who was taught."),
      (["Amina Yusuf", "Amina Yusuf"], "Someone is listed twice."),
      (["Amina Yusuf", "Farid Rahimi"], "Farid Rahimi wasn't in this session, or has withdrawn."),
      (["Kofi Mensah"], "Kofi Mensah wasn't in this session, or has withdrawn."),
    )

    before = center.tina.send(Server.board.tonight())
    expect center.finish(id, names) fails e and e.message == reason
    expect center.tina.send(Server.board.tonight()) == before
  })
}

test "only someone whose last visit ended by going home counts as having gone home from it"
    with scenarios {
  at_sample_center(center => {
    names: List<Text> = [
      "Amina Yusuf", "Carlos Mendes", "Lucia Romero", "Nadia Haddad", "Farid Rahimi", "Sean Doyle",
    ]
    id = center.start_session("Time and timetables", names)
    wait(10m)
    center.send_back(id, "Amina Yusuf")
    for name in names[..4] { center.leave(name) }
    center.strike_out("Lucia Romero left")
    center.come_back("Nadia Haddad")
    center.add_to(id, "Nadia Haddad")
    center.send_back(id, "Nadia Haddad")
    center.leave("Priya Nair")
    center.correct_to("Priya Nair left", "Farid Rahimi", :left, at(19, 8))

    expect listed(center) == [
      ("Sean Doyle", :in_room),
      ("Carlos Mendes", :went_home),
      ("Farid Rahimi", :went_home),
      ("Amina Yusuf", :taken_out),
      ("Lucia Romero", :taken_out),
      ("Nadia Haddad", :taken_out),
    ]
  })
}

test "someone whose Left was undone isn't ticked, even if they go home later" with scenarios {
  at_sample_center(center => {
    _ = center.start_session("Dividing", dividing_group[..3])
    for name in dividing_group[..3] { center.leave(name) }
    for name in dividing_group[..2] { center.strike_out("{name} left") }
    wait(30m)
    center.leave("Amina Yusuf")
    expect listed(center).last() == ("Kofi Mensah", :taken_out)
    expect listed(center).has(("Amina Yusuf", :taken_out))

    // Kofi and Grace did go home from it, though later than was first logged.
    for name in dividing_group[..3] { center.correct_to("{name} left", name, :left, at(19, 5)) }
    expect listed(center)
      == [("Kofi Mensah", :went_home), ("Grace Okafor", :went_home), ("Amina Yusuf", :taken_out)]
  })
}

test "a forgotten session doesn't tick someone whose arrival is struck out next day"
    with scenarios {
  at_sample_center(center => {
    _ = center.start_session("Dividing", dividing_group[..2])
    arrival = center.entry_for("Amina Yusuf arrived")
    wait(23h)
    _ = center.tina.send(Server.corrections.strike_out(arrival, "Wrong person"))
    expect listed(center) == [("Kofi Mensah", :went_home), ("Amina Yusuf", :taken_out)]
  })
}

test "two people who finish at once log one catch-up, and striking it out reopens nothing"
    with scenarios {
  at_sample_center(center => {
    id = center.start_session("Dividing", dividing_group)
    before = center.log_size()
    simulate(only: [], () => {
      staff = [copy center.tina, copy center.admin]
      finishing = Server.sessions.finish(id, center.ids(dividing_group))
      replies = tasks.map_index(2, i => staff[i].post_call(finishing))
      expect replies.count(it => it.contains("That session has already ended.")) == 1
      expect center.log_size() == before + 1 and center.group("Dividing") == []

      center.strike_out("Catch-up on Dividing")
      expect center.group("Dividing") == dividing_group and center.session() is none
      _ = center.start_session("Rounding", ["Sean Doyle"])
      expect center.finish(id, ["Sean Doyle"]) fails e
        and e.message == "That session has already ended."
      expect center.in_room() == ["Sean Doyle"]
    })
  })
}

test "if one person finishes as another cancels, there's a catch-up only if Finish won"
    with scenarios {
  at_sample_center(center => {
    id = center.start_session("Dividing", dividing_group)
    before = center.log_size()
    simulate(only: [], () => {
      replies = tasks.map_index(2, i => if i == 0 {
        center.tina.post_call(Server.sessions.finish(id, center.ids(dividing_group)))
      } else {
        center.admin.post_call(Server.sessions.cancel(id))
      })

      expect replies.count(it => it.contains("That session has already ended.")) == 1
      expect center.log_size() == before + Int(replies[0].status() == 200)
    })
  })
}

test "a session is finished whole, and once, even if the server crashes or its disk fails"
    with scenarios {
  set_time_limit(5m)
  at_center(center => {
    center.start_evening()
    (id, before) = (center.start_session("Division", ["Bo"]), center.log_size())
    same_call = center.tina.with_header("idempotency-key", "the-finish")
    finishing = Server.sessions.finish(id, center.ids(["Bo"]))
    _ = simulate(() => same_call.post_call(finishing))
    expect center.log_size() == before + Int(center.session() is none)
    expect same_call.send(finishing) == before + 1
    expect center.log_size() == before + 1 and center.session() is none
  })
}
