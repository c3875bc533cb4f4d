import test_tabs { css }
import server/scenarios
import ./helpers { at_center }

test "the room has 6 seats, which a coordinator can set from 1 to 30" with scenarios, test_tabs {
  at_center(center => {
    tab = center.admin.open_tab("/setup/course")
    tab.click("Seats")
    expect tab.value("Seats in the side room") == "6"

    (typed, saved) = each(("0", 6), ("1", 1), ("30", 30), ("31", 6))
    tab.type("Seats in the side room", typed)
    tab.click("Save")
    expect center.admin.send(Server.seats.count()) == saved
    expect tab.has_text(css("form"), "Enter a number from 1 to 30.") == (saved == 6)
  })
}

test "the server refuses 0 seats or 31, and a tutor who sets them" with scenarios {
  at_center(center => {
    (count, status) = each((0, 400), (31, 400), (3, 200))
    body = "\{\"change\": \{\"was\": 6, \"now\": {count}}}"
    expect center.tina.send(Server.seats.update(Edit.of(6, 3))) fails e
      and e.message == "Only a coordinator can do that."
    admin = center.admin.with_header("idempotency-key", "the-seats")
    expect admin.post("/_calls/seats/update", body).status() == status
    expect center.admin.send(Server.seats.count()) == if status == 200 { count } else { 6 }
  })
}
