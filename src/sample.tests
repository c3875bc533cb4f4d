import test_tabs { BrowserTab, css, open_blank_tab }
import server/scenarios
import ./account { sign_in_by_form, signed_in }
import ./board { figures_on }
import ./helpers { Center, dividing_group }
import ./main { play }
import ./topics
import ./learners

test "the sample fills an empty center, once" with scenarios, test_tabs {
  play(() => {
    admin = signed_in("admin")
    tab = admin.open_tab("/")
    tab.click("Load the sample evening")
    tab.click("Load it")
    tab.click("Register")
    expect tab.texts(css("[role=tab]")) == ["Ash 5 of 7", "Elm 5 of 7", "Oak 6 of 7"]
    expect admin.send(Server.sample.load(true)) fails e
      and e.message == "The sample can only be loaded into an empty center."
  })
}

test "README.md's example goes as it says" with scenarios, test_tabs {
  play(() => {
    tab = first_screen_in("Europe/London")
    tab.click("Load the sample evening")
    tab.click("Load it")
    first_group = css(".top .topic, .top .size")
    expect figures_on(tab) == ["16 of 21", "22", "2"]
      and tab.texts(first_group) == ["Dividing", "4"]

    tab.click(css("a", text: "Take this group"))
    tab.click("Start with 4 people")
    expect tab.texts(css(".occupants strong")) == dividing_group
    tab.click("Finish")
    tab.click("Log the catch-up for 4 people")
    tab.click("Board")
    expect figures_on(tab) == ["16 of 21", "18", "6"]
      and tab.texts(first_group) == ["Fractions", "3"]
  })
}

test "a real center can take the course without the made-up people" with scenarios {
  play(() => {
    admin = signed_in("admin")
    admin.send(Server.sample.load(false, "Europe/London"))
    expect admin.send(Server.topics.list()).size == 14
    expect admin.send(Server.learners.list()).is_empty()
    expect admin.send(Server.time_zone.name()) == "Europe/London"
  })
}

test "after taking the course, the coordinator is told what to add next" with scenarios, test_tabs {
  play(() => {
    tab = signed_in("admin").open_tab("/")
    tab.click("Start with this course")
    expect tab.is_visible("There are no learners yet")
    tab.click("Register")
    expect tab.is_visible("The coordinator hasn't added any classes yet.")
    tab.click("Learners")
    expect tab.is_visible("Add a class first")
  })
}

test "in the sample, the largest group waits behind five that are needed next"
    with scenarios, test_tabs {
  play(() => {
    admin = signed_in("admin")
    scenarios.wait(each(10h, 15h))  // The second is just after midnight.
    admin.send(Server.sample.load(true))
    tab = admin.open_tab("/board")
    expect tab.texts(css(".topic"))
      == ["Dividing", "Fractions", "Place value", "Multiplying", "Decimals", "Time and timetables"]
    expect tab.texts(css(".size")) == ["4", "3", "1", "1", "1", "6"]
    expect tab.texts(css(".queue .urgent .place")) == ["2", "3", "4", "5"]
    expect tab.is_visible("And 3 more topics")
  })
}

// Signs the coordinator in on a device in that zone.
fn first_screen_in(zone: Str) -> BrowserTab {
  tab = open_blank_tab()
  tab.set_time_zone(zone)
  tab.visit("/")
  sign_in_by_form(tab, "admin", "a-password")
  tab
}

test "a center that writes its own course doesn't empty at midnight in UTC"
    with scenarios, test_tabs {
  play(() => {
    tab = first_screen_in("America/Chicago")
    tab.click("Write my own")
    expect tab.address() == "/setup/course" and tab.is_visible("The course has no topics yet.")
    admin = signed_in("admin")
    expect admin.send(Server.time_zone.name()) == "America/Chicago"
    expect tab.count(css(".alert")) == 0
    tab.close()

    var center = Center { admin, tina: admin }
    center.add_class("Elm", "Room 1", ["Ann"])
    scenarios.wait(14h + 30m)  // It's 17:30 in Chicago.
    center.arrive(["Ann"])
    scenarios.wait(1h)
    expect center.head_count() == 1
  })
}

test "every way to begin takes the time zone of the coordinator's device"
    with scenarios, test_tabs {
  play(() => {
    zone = each("America/Chicago", "Asia/Tokyo")
    tab = first_screen_in(zone)

    // These are read off the screen, so that a way that's added later can't be overlooked.
    ways = tab.texts(css("main button, main a"))
    expect ways.size == 3
    tab.click(ways[each(0..3)])
    if tab.is_visible("Load it") { tab.click("Load it") }
    expect signed_in("admin").send(Server.time_zone.name()) == zone
  })
}

test "a center that's in use keeps its zone, though a screen still offers Write my own"
    with scenarios, test_tabs {
  play(() => {
    tab = first_screen_in("America/Chicago")
    tab.set_network(:late_request(1s))
    tab.click("Write my own")
    admin = signed_in("admin")
    admin.send(Server.sample.load(false, "Europe/London"))
    scenarios.wait(5s)
    expect admin.send(Server.time_zone.name()) == "Europe/London"
    tab.visit("/setup/course")
    expect tab.has_text(css(".alert"), "The center is on Europe/London time")
  })
}
