import test_tabs { css }
import server/scenarios { wait }
import ./helpers { at_center }
import ./teaching

test "the log lists an evening's entries, newest first, with who logged each"
    with scenarios, test_tabs {
  at_center(center => {
    center.arrive(["Ann"])
    wait(1h)
    _ = center.teach("Elm", "Money", ["Bo", "Ann"])
    _ = center.admin.send(Server.teaching.log_catch_up(center.topic["Time"], [
      center.learner["Di"],
    ]))
    center.leave("Ann")

    tab = center.tina.open_tab("/log")
    expect tab.texts(css(".what")) == [
      "Ann left at 10:00 AM",
      "Catch-up on Time",
      "Elm's lesson on Money",
      "Ann arrived at 9:00 AM",
    ]
    expect tab.texts(css(".taught-to")) == ["Di", "Ann, Bo"]
    expect tab.texts(css(".byline"))
      == ["tina, 10:00 AM", "Coordinator, 10:00 AM", "tina, 10:00 AM", "tina, 9:00 AM"]
  })
}

test "a lesson that's logged late goes under the evening when it was taught"
    with scenarios, test_tabs {
  at_center(center => {
    tab = center.tina.open_tab("/register")
    tab.click("Log a lesson")
    tab.type("Evening", "2027-02-25")
    tab.click("Cy")
    tab.click("Log for 1 person")

    tab.click("Log")
    expect tab.is_visible("Nothing has been logged for this evening.")
    tab.click("Earlier")
    expect tab.is_visible("Thursday, February 25, 2027")
    expect tab.texts(css(".byline")) == ["tina, Mar 1, 9:00 AM"]
    tab.click("Later")
    expect tab.is_visible("Monday, March 1, 2027") and tab.is_disabled("Later")
  })
}
