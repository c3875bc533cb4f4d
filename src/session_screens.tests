// Changing and ending a session from the side-room screen.
import test_tabs { BrowserTab, css }
import server/scenarios { wait }
import ./board { figures_on }
import ./corrections
import ./helpers { at, at_sample_center, dividing_group, monday, ticks_on, unticked_on }
import ./logbook
import ./register

fn room_on(tab: BrowserTab) -> List<Text> { tab.texts(css(".occupants strong")) }

test "people come and go, and Finish ticks those who stayed or went home from the room"
    with scenarios, test_tabs {
  at_sample_center(center => {
    center.set_seats(4)
    _ = center.start_session("Dividing", dividing_group)
    center.arrive(["Joanne Pike"])
    tab = center.tina.open_tab("/side-room")
    expect tab.is_visible("Started by tina at 7:00 PM") and room_on(tab) == dividing_group
    tab.click("Add Joanne Pike")
    expect tab.is_visible("That would make 5 people, and the side room has 4 seats.")

    center.leave("Grace Okafor")
    wait(5s)
    expect room_on(tab) == ["Amina Yusuf", "Kofi Mensah", "Farid Rahimi"]
    tab.click("Add Joanne Pike")
    center.come_back("Grace Okafor")
    tab.click("Send Kofi Mensah back to class")
    expect room_on(tab) == ["Amina Yusuf", "Farid Rahimi", "Joanne Pike"]
    expect tab.texts(css(".waiting strong")) == ["Grace Okafor", "Kofi Mensah"]

    tab.click("Finish")
    grace = "Grace Okafor Left the building"
    expect ticks_on(tab) == ["Amina Yusuf", "Farid Rahimi", "Joanne Pike", grace]
    expect unticked_on(tab) == ["Kofi Mensah"]
    tab.click(grace)
    tab.click("Log the catch-up for 3 people")
    expect tab.is_visible("The catch-up is logged.")
      and tab.count(css(".session, dialog[open]")) == 0
    expect center.group("Dividing") == ["Kofi Mensah", "Grace Okafor"]
  })
}

test "Finish leaves out whoever has withdrawn, and Cancel asks first and logs nothing"
    with scenarios, test_tabs {
  at_sample_center(center => {
    _ = center.start_session("Dividing", dividing_group)
    tab = center.tina.open_tab("/side-room")
    center.set_seats(2)
    wait(5s)
    expect room_on(tab) == dividing_group and tab.is_visible("In the room: 4, with 2 seats")

    center.strike_out("Farid Rahimi arrived")
    center.move("Kofi Mensah", none)
    center.correct_to("Farid Rahimi arrived", "Farid Rahimi", :arrived, at(18, 30))
    wait(5s)
    expect room_on(tab) == ["Amina Yusuf", "Grace Okafor"]
    tab.click("Finish")
    expect ticks_on(tab) == ["Amina Yusuf", "Grace Okafor"] and unticked_on(tab) == ["Farid Rahimi"]
    for name in ticks_on(tab) { tab.click(name) }
    expect tab.is_disabled("Log the catch-up for 0 people")
    tab.click("Back")

    before = center.log_size()
    tab.click("Cancel the session")
    tab.click("Keep it")
    expect center.session() is not none
    tab.click("Cancel the session")
    tab.click("Cancel it")
    expect center.session() is none and center.log_size() == before
    expect center.group("Dividing") == ["Amina Yusuf", "Grace Okafor", "Farid Rahimi"]
  })
}

test "a screen that still shows an ended session can't finish or cancel the next"
    with scenarios, test_tabs {
  at_sample_center(center => {
    first = center.start_session("Dividing", dividing_group)
    tab = center.tina.open_tab("/side-room")
    (asking, agreeing) =
      each(("Finish", "Log the catch-up for 4 people"), ("Cancel the session", "Cancel it"))
    tab.click(asking)
    _ = center.finish(first, dividing_group)
    _ = center.start_session("Rounding", ["Sean Doyle"])
    before = center.log_size()
    if each(false, true) {
      wait(5s)  // Once the screen has caught up, there's nothing left to press.
      expect tab.texts(css(".session h2")) == ["Rounding"] and not tab.is_visible(agreeing)
    } else {
      tab.click(agreeing)
      expect tab.screen().contains("That session has already ended.")
    }

    expect center.in_room() == ["Sean Doyle"] and center.log_size() == before
  })
}

test "someone who is withdrawn while Finish is open isn't logged" with scenarios, test_tabs {
  at_sample_center(center => {
    _ = center.start_session("Dividing", dividing_group[..2])
    tab = center.tina.open_tab("/side-room")
    tab.click("Finish")
    center.move("Kofi Mensah", none)
    wait(5s)
    tab.click("Log the catch-up for 1 person")
    expect center.tina.send(Server.logbook.page()).lines[0].taught_to == "Amina Yusuf"
  })
}

test "a forgotten session shows as unfinished, and is finished for its own evening"
    with scenarios, test_tabs {
  at_sample_center(center => {
    _ = center.start_session("Dividing", dividing_group)
    wait(23h)
    center.arrive(["Amina Yusuf"])
    tab = center.tina.open_tab("/side-room")
    expect tab.is_visible("Unfinished session") and tab.count(css(".session li")) == 0
    expect tab.is_visible("Started by tina at 7:00 PM on Monday, March 1, 2027")
    tab.click("Finish")
    expect ticks_on(tab) == dividing_group.map(it => "{it} Left the building")
    tab.click("Log the catch-up for 4 people")

    expect center.tina.send(Server.logbook.page(monday)).lines[0].what == "Catch-up on Dividing"
    expect center.record_of("Kofi Mensah").evenings[0].date == monday
    expect figures_on(center.tina.open_tab("/board")) == ["1 of 21", "1", "0"]
  })
}

test "if Left is logged twice and the first is struck out, Finish doesn't tick that person"
    with scenarios, test_tabs {
  at_sample_center(center => {
    _ = center.start_session("Dividing", ["Amina Yusuf", "Kofi Mensah"])
    wait(30m)
    leaving = Server.register.leave(center.learner["Amina Yusuf"])
    first = center.tina.send(leaving)
    wait(1s)
    _ = center.admin.send(leaving)
    tab = center.tina.open_tab("/side-room")
    tab.click("Finish")
    expect ticks_on(tab) == ["Kofi Mensah", "Amina Yusuf Left the building"]

    tab.click("Back")
    _ = center.tina.send(Server.corrections.strike_out(first, "Logged twice"))
    wait(5s)
    tab.click("Finish")
    expect center.head_count() == 15
    expect ticks_on(tab) == ["Kofi Mensah"] and unticked_on(tab) == ["Amina Yusuf"]
    tab.click("Amina Yusuf")
    tab.click("Log the catch-up for 2 people")
    expect center.figures() == (15, 19, 4)
  })
}
