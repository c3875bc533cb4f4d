// Whom the form that starts a session ticks.
import test_tabs { BrowserTab, css }
import server/scenarios { wait }
import ./helpers { Center, at, at_sample_center, dividing_group }
import ./teaching

fn form_for(center: Center, title: Str) -> BrowserTab {
  tab = center.tina.open_tab("/side-room")
  tab.click("Take the {title} group")
  tab
}

fn names_ticked(tab: BrowserTab) -> List<Text> { tab.texts(css(".tick:has(:checked) strong")) }

test "the form skips anyone who lacks the groundwork, however far back, and says why"
    with scenarios, test_tabs {
  at_sample_center(center => {
    tab = form_for(center, "Fractions")
    expect names_ticked(tab) == ["Bilal Hussain", "Rosa Delgado"]
    tab.click("Grace Okafor Elm, Room 2 Also missed Dividing")
    tab.click("Start with 3 people")
    expect tab.address() == "/side-room"
    expect center.in_room() == ["Bilal Hussain", "Grace Okafor", "Rosa Delgado"]
    tab.click("Cancel the session")
    tab.click("Cancel it")

    tab.click("Take the Measuring group")
    expect tab.texts(css(".tick")) == ["Rosa Delgado Oak, Room 4 Also missed Fractions"]
    expect names_ticked(tab) == [] and tab.is_disabled("Start with 0 people")
  })
}

test "the form fills the seats with those who need it next, and then the first to arrive"
    with scenarios, test_tabs {
  at_sample_center(center => {
    center.set_seats(3)
    expect names_ticked(form_for(center, "Time and timetables"))
      == ["Amina Yusuf", "Carlos Mendes", "Lucia Romero"]
    center.tina.send(
      Server.teaching.choose_next_lesson(center.class["Oak"], center.topic["Payslips"])
    )
    expect names_ticked(form_for(center, "Time and timetables"))
      == ["Farid Rahimi", "Sean Doyle", "Amina Yusuf"]
  })
}

test "a place in the queue goes by the time of the first arrival that counts"
    with scenarios, test_tabs {
  at_sample_center(center => {
    center.set_seats(3)
    center.leave("Amina Yusuf")
    center.come_back("Amina Yusuf")
    center.strike_out("Carlos Mendes arrived")
    center.arrive(["Carlos Mendes"])
    center.correct_to("Sean Doyle arrived", "Sean Doyle", :arrived, at(18, 0))
    expect names_ticked(form_for(center, "Time and timetables"))
      == ["Sean Doyle", "Amina Yusuf", "Lucia Romero"]
  })
}

test "someone who is skipped doesn't use up a seat" with scenarios, test_tabs {
  at_sample_center(center => {
    center.set_seats(2)
    expect names_ticked(form_for(center, "Fractions")) == ["Bilal Hussain", "Rosa Delgado"]
  })
}

test "the form drops whoever goes meanwhile, and doesn't tick whoever comes"
    with scenarios, test_tabs {
  at_sample_center(center => {
    tab = form_for(center, "Dividing")
    center.arrive(["Joanne Pike"])
    center.leave("Farid Rahimi")
    wait(5s)
    tab.click("Start with 3 people")
    expect center.in_room() == dividing_group[..3]
  })
}

test "the form says which session is in the way" with scenarios, test_tabs {
  at_sample_center(center => {
    _ = center.start_session("Dividing", dividing_group)
    tab = form_for(center, "Fractions")
    expect tab.is_visible("The side room isn't free until Dividing is finished or cancelled.")
    tab.click("Start with 2 people")
    expect tab.is_visible("The session on Dividing is still open. Finish or cancel that first.")

    tab.click("Back")
    expect tab.texts(css(".group:has(.in-room) h2")) == ["Dividing"]
    expect not tab.is_visible("Take the Dividing group")
  })
}

test "a session is started once, whatever the network does" with scenarios, test_tabs {
  at_sample_center(center => {
    tab = form_for(center, "Dividing")
    tab.set_network(each(:lost_request(1), :lost_reply(1), :repeat(5s)))
    tab.click("Start with 4 people")
    wait(45s)
    expect tab.address() == "/side-room" and center.in_room() == dividing_group
  })
}
