import test_tabs { css }
import server/scenarios { wait }
import ./corrections { groups }
import ./helpers { at_center }
import ./people { invited }
import ./teaching

test "the log lists an evening's entries, newest first, with who logged each"
    with scenarios, test_tabs {
  at_center(center => {
    center.arrive(["Ann"])
    wait(1h)
    _ = center.teach("Elm", "Money", ["Bo", "Ann"])
    _ = center.admin.send(Server.teaching.log_catch_up(center.topic["Time"], [
      center.learner["Di"],
    ]))
    center.leave("Ann")

    tab = center.tina.open_tab("/log")
    expect tab.texts(css(".what")) == [
      "Ann left at 10:00 AM",
      "Catch-up on Time",
      "Elm's lesson on Money",
      "Ann arrived at 9:00 AM",
    ]
    expect tab.texts(css(".taught-to")) == ["Di", "Ann, Bo"]
    expect tab.texts(css(".byline"))
      == ["tina, 10:00 AM", "Coordinator, 10:00 AM", "tina, 10:00 AM", "tina, 9:00 AM"]
  })
}

test "a lesson that's logged late goes under the evening when it was taught"
    with scenarios, test_tabs {
  at_center(center => {
    tab = center.open_lesson_form("Elm")
    tab.type("Evening", "2027-02-25")
    tab.click("Cy")
    tab.click("Log for 1 person")

    tab.click("Log")
    expect tab.is_visible("Nothing has been logged for this evening.")
    tab.click("Earlier")
    expect tab.is_visible("Thursday, February 25, 2027")
    expect tab.texts(css(".byline")) == ["tina, Mar 1, 9:00 AM"]
    tab.click("Later")
    expect tab.is_visible("Monday, March 1, 2027") and tab.is_disabled("Later")
  })
}

test "a corrected lesson stays in the log, and the gaps follow the correction"
    with scenarios, test_tabs {
  at_center(center => {
    _ = center.teach("Elm", "Money", ["Ann"])
    center.arrive(["Bo", "Cy"])
    tab = center.admin.open_tab("/log")
    tab.click("Correct entry 1")
    tab.type("Topic", "Time")
    tab.type("Who was taught", "Bo")
    tab.click(css("[role=option]", text: "Bo"))
    tab.type("Reason for the change", "I picked the wrong topic")
    tab.click("Save the correction")

    expect tab.address() == "/log/4" and groups(center) == ["Time: Cy"]
    expect tab.texts(css(".what")) == ["Elm's lesson on Money", "Elm's lesson on Time"]
    expect tab.texts(css(".taught-to")) == ["Ann", "Ann, Bo"]

    tab.click("Back to the log")
    expect tab.texts(css(".void .what")) == ["Elm's lesson on Money"]
    expect tab.texts(css(".note"))
      == ["Corrects entry 1: I picked the wrong topic", "Replaced by entry 4"]
    expect not tab.is_visible("Correct entry 1")
  })
}

test "an arrival can be given to the right person, retimed, and struck out"
    with scenarios, test_tabs {
  at_center(center => {
    _ = center.teach("Elm", "Money", ["Cy"])
    center.arrive(["Bo"])
    tab = center.tina.open_tab("/log/2")
    tab.type("Who", "Ann")
    tab.type("Reason for the change", "Wrong name")
    tab.click("Save the correction")
    expect groups(center) == ["Money: Ann"]

    tab.type("Time", "08:45")
    tab.type("Reason for the change", "She was early")
    tab.click("Save the correction")
    expect tab.texts(css(".what"))
      == ["Bo arrived at 9:00 AM", "Ann arrived at 9:00 AM", "Ann arrived at 8:45 AM"]

    tab.type("Reason for striking it out", "That was her sister")
    tab.click("Strike it out")
    expect groups(center).is_empty()
      and tab.count(css(".void")) == 4
      and tab.is_visible("Put it back")
  })
}

test "Undo strikes out the last tap in the register" with scenarios, test_tabs {
  at_center(center => {
    tab = center.tina.open_tab("/register")
    for name in ["Ann", "Bo"] { tab.click("{name} arrived") }
    tab.click("Undo")
    expect tab.texts(css(".whereabouts")) == ["Here since 9:00 AM", "Not here yet", "Not here yet"]
    tab.click("Log")
    expect tab.texts(css(".note"))
      == ["Strikes out entry 2: Pressed by mistake", "Replaced by entry 3"]
  })
}

test "a volunteer is offered only their own entries to correct" with scenarios, test_tabs {
  at_center(center => {
    (val, _) = invited("val", :volunteer)
    _ = center.catch_up("Money", ["Bo"])
    _ = val.send(Server.teaching.log_catch_up(center.topic["Money"], [center.learner["Ann"]]))
    tab = val.open_tab("/log")
    expect not tab.is_visible("Correct entry 1")
    tab.click("Correct entry 2")
    tab.type("Topic", "Time")
    tab.type("Reason for the change", "Wrong topic")
    tab.click("Save the correction")
    expect tab.texts(css(".what")) == ["Catch-up on Money", "Catch-up on Time"]
  })
}
