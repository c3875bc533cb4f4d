import test_tabs { BrowserTab, css }
import server/scenarios { becomes_true, wait }
import ./board { figures_on, ranking_on }
import ./gap_map { lamps_on }
import ./helpers { ash_here, at_center, at_sample_center, elm_here, monday, oak_here, unticked_on }
import ./people { invited }
import ./logbook
import ./teaching

test "a catch-up puts out its lamps on the board, and the next group rises"
    with scenarios, test_tabs {
  at_center(center => {
    center.start_evening()
    (wall, phone) = (center.admin.open_tab("/display"), invited("val", :volunteer).0.open_tab("/"))
    expect phone.texts(css(".group h2")) == ["Division", "Money", "Time"]
    expect phone.texts(css(".group .size")) == ["2 people", "3 people", "1 person"]
    expect phone.texts(css(".group dd")) == ["Bo", "Ed", "Ann, Bo", "Di", "Ann"]
    expect phone.texts(css(".group:has(.urgent) h2")) == ["Division"]

    phone.click("Log a catch-up on Division without a session")
    phone.click("Log the catch-up for 2 people")
    expect phone.texts(css(".group h2")) == ["Money", "Time"]
    expect becomes_true(5s, () => ranking_on(wall) == ["Money", "Time"])
    expect figures_on(wall) == ["4 of 5", "4", "2"] and lamps_on(wall)[1] == "o+o+"
  })
}

test "the group stays as the volunteer took it, whoever comes or goes meanwhile"
    with scenarios, test_tabs {
  at_center(center => {
    center.start_evening()
    phone = center.tina.open_tab("/side-room/{center.topic["Money"]}")
    center.arrive(["Cy"])
    center.leave("Di")
    wait(10s)
    phone.click("Bo Elm, Room 1")
    phone.click("Log the catch-up for 2 people")

    still = center.tina.send(Server.side_room.catch_up(center.topic["Money"]))
    expect still.candidates.map(it => it.name) == ["Bo", "Cy"]
  })
}

test "a reload resets the catch-up form's ticks" with scenarios, test_tabs {
  at_sample_center(center => {
    phone = center.tina.open_tab("/side-room/{center.topic["Dividing"]}")
    ticked = css(".tick:has(:checked) strong")
    for name in ["Kofi Mensah", "Joanne Pike"] { phone.click(css(".tick strong", text: name)) }
    expect phone.texts(ticked) == ["Amina Yusuf", "Farid Rahimi", "Grace Okafor", "Joanne Pike"]
    phone.reload()
    expect phone.texts(ticked) == ["Amina Yusuf", "Farid Rahimi", "Grace Okafor", "Kofi Mensah"]
  })
}

test "a catch-up form that's saved after midnight logs for the evening on which it was opened"
    with scenarios, test_tabs {
  at_sample_center(center => {
    wait(4h + 55m)
    phone = center.tina.open_tab("/side-room/{center.topic["Dividing"]}")
    wait(10m)
    expect phone.is_visible("This will be logged for Monday, March 1, 2027.")
    phone.click("Log the catch-up for 4 people")

    expect center.tina.send(Server.logbook.page(monday)).lines[0].taught_to
      == "Amina Yusuf, Farid Rahimi, Grace Okafor, Kofi Mensah"
    expect center.tina.send(Server.logbook.page()).lines.is_empty()
    expect center.record_of("Kofi Mensah").evenings[0].date == monday
  })
}

test "a catch-up is logged without a session, whatever the seats" with scenarios, test_tabs {
  at_sample_center(center => {
    center.set_seats(1)
    is_busy = each(false, true)
    if is_busy {
      _ = center.start_session("Time and timetables", ["Sean Doyle"])
    }

    phone = center.tina.open_tab("/side-room")
    phone.click("Log a catch-up on Time and timetables without a session")
    phone.click("Log the catch-up for 6 people")
    expect center.group("Time and timetables") == [] and (center.session() is not none) == is_busy
  })
}

pub fn form_link(title: Str) -> Text { "Log a catch-up on {title} without a session" }

// Checks that the side-room screen has one link to each of these topics' forms, and no others.
pub fn expect_forms(tab: BrowserTab, titles: [Text]) {
  expect titles.filter(it => tab.count(form_link(it)) != 1) == []
  expect tab.count(css("a", text: "Log without a session")) == titles.size
}

test "a catch-up can be logged once its group has gone home" with scenarios, test_tabs {
  at_sample_center(center => {
    center.leave("Hung Tran")
    phone = invited("val", :volunteer).0.open_tab("/side-room")
    expect not phone.texts(css(".group h2")).has("Place value")
    phone.click(form_link("Place value"))
    expect unticked_on(phone) == ["Hung Tran Ash, Library"]
    phone.click("Back")

    for (class, names) in [("Ash", ash_here), ("Elm", elm_here), ("Oak", oak_here)] {
      _ = center.dismiss(class, names)
    }

    expect becomes_true(5s, () => phone.count(css(".group")) == 0)
    expect_forms(phone, [
      "Place value", "Multiplying", "Dividing", "Time and timetables", "Rounding", "Fractions",
      "Decimals", "Money and budgets", "Measuring",
    ])

    phone.click(form_link("Dividing"))
    expect unticked_on(phone).map(it => Text(it.cut(' ').0))
      == ["Amina", "Farid", "Grace", "Joanne", "Kofi", "Terry"]
    expect phone.count(css(".tick")) == 6
    for name in ["Amina Yusuf", "Kofi Mensah"] { phone.click("{name} Ash, Library") }
    phone.click("Log the catch-up for 2 people")
    expect center.figures() == (0, 0, 4)
  })
}

test "the volunteer is told who lacks the groundwork for a topic" with scenarios, test_tabs {
  at_center(center => {
    center.start_evening()
    _ = center.teach("Elm", "Fractions", ["Cy"])
    phone = center.tina.open_tab("/side-room/{center.topic["Fractions"]}")
    expect phone.texts(css(".tick")) == ["Ann Elm, Room 1", "Bo Elm, Room 1 Also missed Division"]
  })
}

test "a gap is counted as closed once, and only on the evening that it was" with scenarios {
  at_center(center => {
    center.start_evening()
    for _ in 0..2 { _ = center.catch_up("Division", ["Ann", "Bo"]) }  // Ann had no such gap.
    center.leave("Bo")
    expect center.admin.send(Server.board.tonight()).closed_gaps == 1
    wait(24h)
    expect center.admin.send(Server.board.tonight()).closed_gaps == 0
  })
}

test "a catch-up is logged once, whatever the network does" with scenarios, test_tabs {
  at_center(center => {
    center.start_evening()
    phone = center.tina.open_tab("/side-room/{center.topic["Division"]}")
    phone.set_network(each(:lost_request(1), :lost_reply(1), :repeat(5s)))
    phone.click("Log the catch-up for 2 people")
    wait(45s)
    expect phone.address() == "/side-room"
    expect center.tina.send(Server.logbook.page()).lines.count(it => it.kind is :catch_up) == 1
  })
}

test "a catch-up is logged once, even if the server crashes or its disk fails" with scenarios {
  set_time_limit(5m)
  at_center(center => {
    same_call = center.tina.with_header("idempotency-key", "the-catch-up")
    logging = Server.teaching.log_catch_up(center.topic["Money"], [center.learner["Bo"]])
    _ = simulate(() => same_call.post_call(logging))
    expect same_call.send(logging) == 1
    expect center.tina.send(Server.logbook.page()).lines.size == 1
  })
}
