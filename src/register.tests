import test_tabs { css }
import server/scenarios { becomes_true, wait }
import ./board
import ./helpers { Center, at_center }
import ./people { invited }
import ./side_room

fn ann_is(center: Center) -> Whereabouts {
  center.tina.send(Server.register.tonight()).sheets[0].rows[0].whereabouts
}

test "a tutor logs people in, out and back in, and another sees it" with scenarios, test_tabs {
  at_center(center => {
    (tab, other) = (center.tina.open_tab("/register"), center.admin.open_tab("/register"))
    for name in ["Ann", "Bo"] { tab.click("{name} arrived") }
    wait(30m)
    tab.click("Ann left")
    expect tab.texts(css(".whereabouts"))
      == ["Left at 9:30 AM", "Here since 9:00 AM", "Not here yet"]
    expect becomes_true(5s, () => other.texts(css("[role=tab]")) == ["Elm 1 of 3", "Oak 0 of 2"])

    wait(10m)
    tab.click("Ann is back in")
    expect tab.texts(css(".whereabouts"))[0] == "Here since 9:40 AM"
  })
}

test "a screen that's out of date can't bring back someone who has left" with scenarios {
  at_center(center => {
    center.arrive(["Ann"])
    center.leave("Ann")
    expect center.admin.send(Server.register.arrive(center.learner["Ann"])) fails e
      and e.message == "Ann has already come and gone. If they're back, press Back in."
  })
}

test "the building empties at midnight in the center's zone, and not in UTC" with scenarios {
  at_center(center => {
    center.set_zone("America/Chicago")
    center.arrive(["Ann"])  // It's 3 in the morning there.
    wait(20h)
    expect ann_is(center) is :here(_)
    wait(1h)
    expect ann_is(center) is :not_arrived
    expect center.tina.send(Server.register.leave(center.learner["Ann"])) fails e
      and e.message == "Nobody has logged Ann arriving tonight."
  })
}

test "a volunteer can't take the register" with scenarios {
  at_center(center => {
    (val, _) = invited("val", :volunteer)
    expect val.send(Server.register.arrive(center.learner["Ann"])) fails e
      and e.message == "Only a tutor can do that."
  })
}

test "two tutors who tap the same name see one person, and no error" with scenarios, test_tabs {
  at_center(center => {
    (slow, quick) = (center.tina.open_tab("/register"), center.admin.open_tab("/register"))
    slow.set_network(:late_request(2s))
    slow.click("Ann arrived")
    quick.click("Ann arrived")
    wait(5s)
    for tab in [slow, quick] {
      expect tab.is_visible("Ann is here.") and tab.is_visible("Elm 1 of 3")
    }
  })
}

test "putting the time zone right doesn't leave anyone in the building tomorrow" with scenarios {
  at_center(center => {
    _ = center.teach("Elm", "Money", ["Bo", "Cy"])
    wait(16h)
    center.arrive(["Ann"])  // It's 7 on Monday evening in Chicago, but Tuesday in UTC.
    center.set_zone("America/Chicago")
    wait(23h)
    expect center.tina.send(Server.board.tonight()).present == 0
    expect ann_is(center) is :not_arrived
    expect not center.tina.send(
      Server.side_room.catch_up(center.topic["Money"])
    ).candidates[0].is_here
  })
}
