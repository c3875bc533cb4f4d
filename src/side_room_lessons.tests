// What the register and the lesson form say of the side room.
import test_tabs { BrowserTab, css }
import server/scenarios { becomes_true, kill, start, wait }
import ./board { ranking_on }
import ./helpers { ash_here, at_sample_center, dividing_group, ticks_on, unticked_on }
import ./logbook
import ./sessions

fn marked_on(tab: BrowserTab) -> List<Text> { tab.texts(css("li:has(.in-room) strong")) }

const rest_of_ash: List<Text> = ["Carlos Mendes", "Denise Carter", "Hung Tran"]

test "the register marks who is in the side room, without a reload and after a restart"
    with scenarios, test_tabs {
  at_sample_center(center => {
    tab = center.open_register("Ash")
    _ = center.start_session("Dividing", dividing_group)
    expect becomes_true(5s, () => marked_on(tab) == ["Amina Yusuf", "Kofi Mensah"])
    expect tab.texts(css(".in-room")) == ["In the side room", "In the side room"]

    kill()
    start([])
    tab.reload()
    tab.click("Kofi Mensah left")
    tab.click("Kofi Mensah is back in")
    expect marked_on(tab) == ["Amina Yusuf"]
  })
}

test "a lesson leaves a gap for those in the side room, and later gives their times"
    with scenarios, test_tabs {
  at_sample_center(center => {
    wait(5m)
    id = center.start_session("Dividing", dividing_group)
    tab = center.open_lesson_form("Ash")
    expect ticks_on(tab) == rest_of_ash
    expect unticked_on(tab) == [
      "Amina Yusuf In the side room",
      "Joanne Pike",
      "Kofi Mensah In the side room",
      "Olena Bondar",
    ]
    tab.click("Log for 3 people")

    tab.visit("/board")
    expect ranking_on(tab)[..2] == ["Fractions", "Dividing"]
    expect tab.texts(css(".share li"))
      == ["Amina Yusuf", "Kofi Mensah", "Bilal Hussain", "Grace Okafor", "Rosa Delgado"]
    expect tab.texts(css(".queue li:has(.in-room) .topic")) == ["Dividing"]
    tab.close()

    wait(30m)
    _ = center.finish(id, dividing_group)
    wait(5m)
    expect ticks_on(center.open_lesson_form("Elm"))[1]
      == "Grace Okafor Side room, 7:05 PM to 7:35 PM"
  })
}

test "the form gives each of tonight's visits, even to a cancelled session"
    with scenarios, test_tabs {
  at_sample_center(center => {
    first = center.start_session("Dividing", dividing_group)
    wait(10m)
    center.tina.send(Server.sessions.cancel(first))
    wait(10m)
    second = center.start_session("Time and timetables", ["Amina Yusuf"])
    wait(10m)
    center.send_back(second, "Amina Yusuf")
    tab = center.open_lesson_form("Ash")
    expect ticks_on(tab)[0] == "Amina Yusuf Side room, 7:00 PM to 7:10 PM and 7:20 PM to 7:30 PM"
    tab.type("Evening", "2027-02-26")
    expect not tab.has_text(css("dialog"), "Side room")
  })
}

test "the tutor can still tick someone who is in the side room" with scenarios, test_tabs {
  at_sample_center(center => {
    _ = center.start_session("Dividing", dividing_group)
    tab = center.open_lesson_form("Ash")
    tab.type("Evening", "2027-02-26")
    tab.type("Evening", "2027-03-01")
    expect ticks_on(tab) == rest_of_ash
    tab.click("Amina Yusuf In the side room")
    center.arrive(["Joanne Pike"])
    wait(5s)
    tab.click("Log for 4 people")
    expect center.tina.send(Server.logbook.page()).lines[0].taught_to.starts_with("Amina Yusuf, C")
  })
}

test "a session that starts while the form is open is noted, and changes no tick"
    with scenarios, test_tabs {
  at_sample_center(center => {
    tab = center.open_lesson_form("Ash")
    _ = center.start_session("Dividing", dividing_group)
    wait(5s)
    expect tab.is_checked("Amina Yusuf In the side room") and tab.is_visible("Log for 5 people")
  })
}

test "a forgotten session keeps nobody out of the next evening's lesson" with scenarios, test_tabs {
  at_sample_center(center => {
    id = center.start_session("Dividing", dividing_group)
    wait(23h)
    center.arrive(["Amina Yusuf"])
    if each(false, true) { _ = center.finish(id, dividing_group) }
    tab = center.open_lesson_form("Ash")
    expect marked_on(tab) == [] and ticks_on(tab) == ["Amina Yusuf"]
  })
}

test "a register that hasn't heard of the session yet doesn't get its people ticked"
    with scenarios, test_tabs {
  at_sample_center(center => {
    tab = center.open_lesson_form("Ash")
    tab.click("Cancel")  // What the server told this form mustn't be used for the next.
    _ = center.start_session("Dividing", dividing_group)
    expect marked_on(tab) == []
    tab.click("Log a lesson")
    expect ticks_on(tab) == rest_of_ash
  })
}

test "tonight's lesson can't be saved until the server has said who is in the side room"
    with scenarios, test_tabs {
  at_sample_center(center => {
    tab = center.open_register("Ash")
    tab.set_network(:offline)
    _ = center.start_session("Dividing", dividing_group)
    before = center.log_size()
    tab.click("Log a lesson")
    tab.click("Olena Bondar")
    tab.click("Hung Tran")
    wait(each(1s, 2m))
    expect tab.is_disabled(css("dialog .primary"))
    expect tab.has_text(css("dialog"), "Checking who is in the side room…")
    tab.press_in("Evening", "enter")

    tab.set_network(:ok)
    wait(1m)
    expect ticks_on(tab) == ["Carlos Mendes", "Denise Carter", "Olena Bondar"]
    expect center.log_size() == before and not tab.is_disabled("Log for 3 people")
  })
}

test "someone who is picked while the form waits stays picked, though they're in the side room"
    with scenarios, test_tabs {
  at_sample_center(center => {
    tab = center.open_register("Ash")
    tab.set_network(:offline)
    _ = center.start_session("Dividing", dividing_group)
    tab.click("Log a lesson")
    tab.type("From other classes", "Grace Okafor")
    tab.press("enter")
    expect ticks_on(tab) == ash_here and tab.is_disabled("Log for 6 people")

    tab.set_network(:ok)
    wait(1m)
    expect ticks_on(tab) == rest_of_ash and tab.has_text(css(".picker"), "Grace Okafor")
    tab.click("Log for 4 people")
    expect center.figures() == (16, 23, 2)
    expect center.group("Fractions")
      == ["Amina Yusuf", "Kofi Mensah", "Bilal Hussain", "Rosa Delgado"]
  })
}

test "a form that has ticked nobody doesn't wait to hear who is in the side room"
    with scenarios, test_tabs {
  at_sample_center(center => {
    _ = center.dismiss("Ash", ash_here)
    tab = center.open_register("Ash")
    tab.set_network(:offline)
    tab.click("Log a lesson")
    tab.click("Hung Tran")
    expect not tab.is_disabled("Log for 1 person")
    expect tab.is_visible("The ticks come from who is here on Monday, March 1, 2027.")
  })
}
