// What the board and the wall display show of a session.
import test_tabs { BrowserTab, css }
import server/scenarios { becomes_true, kill, start, wait }
import ./board { figures_on, ranking_on }
import ./gap_map { lamps_on }
import ./helpers { at_center, at_sample_center, dividing_group, ticks_on, unticked_on }
import ./people { invited }

test "a session shows on everyone's board as it starts, after a restart, and until it's finished"
    with scenarios, test_tabs {
  set_time_limit(5m)
  at_sample_center(center => {
    (val, _) = invited("val", :volunteer)
    wait(5m)
    (phone, other) = (val.open_tab("/board"), center.admin.open_tab(each("/board", "/display")))
    (ranking, lamps) = (ranking_on(other), lamps_on(other))
    phone.click("Take the Dividing group")
    phone.click("Start with 4 people")

    for is_restarted in [false, true] {
      if is_restarted {
        kill()
        start([])
        other.reload()
      }

      expect becomes_true(5s, () => other.texts(css(".session li")) == dividing_group)
      expect other.texts(css(".session h2")) == ["Dividing"]
      expect other.is_visible("Started by val at 7:05 PM")
      expect figures_on(other) == ["16 of 21", "22", "2"]
      expect ranking_on(other) == ranking and ranking[0] == "Dividing" and lamps_on(other) == lamps
      expect other.texts(css(".top .why")) == ["In the side room"]
      expect not other.screen().contains("Teach next") and not other.is_visible("Teach next")
    }

    wait(30m)
    phone.click("Finish")
    phone.click("Log the catch-up for 4 people")
    expect becomes_true(5s, () => figures_on(other) == ["16 of 21", "18", "6"])
    expect other.count(css(".session")) == 0 and ranking_on(other)[0] == "Fractions"
    expect other.texts(css(".top .why")) == ["Teach next: a lesson needs it"]
  })
}

test "any group can be taken from the board, and none from the wall" with scenarios, test_tabs {
  at_sample_center(center => {
    (tab, wall) = (center.tina.open_tab("/board"), center.admin.open_tab("/display"))
    tab.click("Take the Fractions group")
    tab.click("Start with 2 people")
    expect becomes_true(
      5s,
      () => wall.texts(css(".queue li:has(.in-room) .topic")) == ["Fractions"],
    )
    expect wall.texts(css(".top .why")) == ["Teach next: a lesson needs it"]
    expect wall.count(css("a[href^='/side-room'], button")) == 0
  })
}

test "the board doesn't call the room free while an empty session is open"
    with scenarios, test_tabs {
  at_center(center => {
    center.arrive(["Ann", "Bo"])
    _ = center.teach("Elm", "Money", ["Ann"])
    _ = center.start_session("Money", ["Bo"])
    center.leave("Bo")
    tab = center.admin.open_tab("/board")
    expect tab.is_visible("Everyone here is caught up") and tab.is_visible("Nobody is in the room.")
    expect not tab.is_visible("The side room is free.")
  })
}

test "at midnight a forgotten session turns to unfinished, with its date"
    with scenarios, test_tabs {
  at_sample_center(center => {
    _ = center.start_session("Dividing", dividing_group)
    wait(4h + 59m)
    tab = center.admin.open_tab(each("/board", "/display"))
    expect becomes_true(3m, () => tab.is_visible("Unfinished session"))
    center.arrive(["Amina Yusuf"])
    expect becomes_true(5s, () => ranking_on(tab) == ["Dividing", "Time and timetables"])
    expect tab.is_visible("Started by tina at 7:00 PM on Monday, March 1, 2027")
    expect tab.count(css(".session li")) == 0 and not tab.is_visible("In the side room")
    expect waiting_on(tab) == []
  })
}

fn waiting_on(tab: BrowserTab) -> List<Text> {
  tab.texts(css(".member")).filter_map(it => it.strip_suffix(" Waiting").map(name => Text(name)))
}

test "those of the running group who aren't in the room are marked Waiting"
    with scenarios, test_tabs {
  at_sample_center(center => {
    tab = center.admin.open_tab(each("/board", "/display"))
    expect waiting_on(tab) == []

    // Grace and Farid are in other groups too, where they aren't marked.
    id = center.start_session("Dividing", ["Amina Yusuf", "Kofi Mensah"])
    expect becomes_true(5s, () => waiting_on(tab) == ["Grace Okafor", "Farid Rahimi"])
    expect tab.count(css(".top .waiting")) == 2
    center.add_to(id, "Grace Okafor")
    expect becomes_true(5s, () => waiting_on(tab) == ["Farid Rahimi"])

    phone = center.tina.open_tab("/register")
    phone.click("Amina Yusuf left")
    phone.click("Undo")
    expect becomes_true(5s, () => waiting_on(tab) == ["Amina Yusuf", "Farid Rahimi"])
    phone.visit("/side-room")
    phone.click("Finish")
    expect ticks_on(phone) == ["Kofi Mensah", "Grace Okafor"]
    expect unticked_on(phone) == ["Amina Yusuf"]
  })
}

test "a running group that's lower down the board is marked too" with scenarios, test_tabs {
  at_sample_center(center => {
    _ = center.start_session("Fractions", ["Bilal Hussain"])
    tab = center.admin.open_tab(each("/board", "/display"))
    expect tab.texts(css(".queue .names"))[0]
      == "Bilal Hussain, Grace Okafor Waiting, Rosa Delgado Waiting"
    expect waiting_on(tab) == ["Grace Okafor", "Rosa Delgado"]
  })
}
