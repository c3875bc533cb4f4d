import test_tabs { css }
import server/scenarios { TestClient, wait }
import ./account { signed_in }
import ./board
import ./helpers { at_center, at_sample_center }
import ./main { play }
import ./people { invited }

fn titles(staff: TestClient) -> List<Text> {
  staff.send(Server.topics.list()).map(it => Text(it.details.title))
}

test "a coordinator adds, edits and removes topics" with scenarios, test_tabs {
  play(() => {
    tab = signed_in("admin").open_tab("/setup/course")
    tab.type("New topic", "Division")
    tab.click("Add topic")
    tab.type("New topic", "Fractions")
    tab.click("Division")
    tab.click("Add topic")
    expect tab.texts(css(".topic-row small")) == ["Needs nothing first", "Needs Division"]

    tab.click("Edit Fractions")
    tab.type("Title", "Halves")
    tab.click(css("dialog input[type=checkbox]"))
    tab.click("Save")
    tab.click("Remove Division")
    tab.click("Remove it")
    expect tab.texts(css(".topic-row strong")) == ["Halves"]
  })
}

test "no move, edit or removal leaves a topic ahead of one that it needs" with scenarios {
  play(() => {
    admin = signed_in("admin")
    division = admin.send(Server.topics.add(TopicDetails { title: "Division" }))
    fractions =
      admin.send(Server.topics.add(TopicDetails { title: "Fractions", needs: [division] }))
    money = admin.send(Server.topics.add(TopicDetails { title: "Money" }))

    expect admin.send(Server.topics.move(division, none)) fails e
      and e.message == "Fractions needs Division, so it has to come after it."
    first = copy admin.send(Server.topics.list())[0]
    circle = Edit.of(first.details, TopicDetails { title: "Division", needs: [fractions] })
    expect admin.send(Server.topics.update(division, circle)) fails e and e.kind is :invalid
    expect admin.send(Server.topics.remove(Seen.of(first))) fails e
      and e.message == "Division can't be removed, since Fractions needs it."

    admin.send(Server.topics.move(money, fractions))
    expect titles(admin) == ["Division", "Money", "Fractions"]
  })
}

test "a topic can be moved up the list, but not above one that it needs" with scenarios, test_tabs {
  at_center(center => {
    tab = center.admin.open_tab("/setup/course")
    for _ in 0..2 {
      tab.press_in("Move topic Fractions", "space")
      for key in ["arrowup", "space"] { tab.press(key) }
      wait(2s)
    }

    expect tab.texts(css(".topic-row strong"))
      == ["Money", "Division", "Fractions", "Time", "Percentages"]
    expect tab.screen().contains("Fractions needs Division, so it has to come after it.")
  })
}

test "a topic can still be added after one that was ticked for it is removed"
    with scenarios, test_tabs {
  at_center(center => {
    (admin, tab) = (center.admin, center.admin.open_tab("/setup/course"))
    tab.type("New topic", "Wages")
    for title in ["Money", "Time"] { tab.click(title) }
    admin.send(Server.topics.remove(Seen.of(admin.send(Server.topics.list())[2])))
    wait(5s)
    tab.click("Add topic")
    expect admin.send(Server.topics.list()).last()?.details
      == TopicDetails { title: "Wages", needs: [center.topic["Money"]] }
  })
}

test "a topic can't be dropped before one that has just been removed" with scenarios {
  at_center(center => {
    admin = center.admin
    admin.send(Server.topics.remove(Seen.of(admin.send(Server.topics.list())[2])))
    expect admin.send(Server.topics.move(center.topic["Money"], center.topic["Time"])) fails e
      and e.message == "The course has changed. Move that topic again."
    expect titles(admin) == ["Money", "Division", "Fractions", "Percentages"]
  })
}

test "a topic can't be given another's title" with scenarios {
  at_center(center => {
    money = copy center.admin.send(Server.topics.list())[0]
    change = Edit.of(money.details, TopicDetails { title: "time" })
    expect center.admin.send(Server.topics.update(money.id, change)) fails e
      and e.message == "There's already a topic with that title."
  })
}

test "only a coordinator changes what a topic needs, and the board follows" with scenarios {
  at_sample_center(center => {
    ListedTopic { id, details } = copy center.admin.send(Server.topics.list())[6]
    expect details.title == "Fractions"
    change = Server.topics.update(id, Edit.of(details, TopicDetails { ..details, needs: [] }))
    expect invited("lee").0.send(change) fails e
      and e.message == "That's only for the center's staff."
    for staff in [invited("val", :volunteer).0, center.tina] {
      expect staff.send(change) fails e and e.message == "Only a coordinator can do that."
    }

    _ = center.admin.send(change)
    groups = center.tina.send(Server.board.tonight()).suggestions[..4]
    expect groups.map(it => (it.title, it.size, it.is_urgent)) == [
      ("Fractions", 3, true),
      ("Decimals", 1, true),
      ("Time and timetables", 6, false),
      ("Dividing", 4, false),
    ]
  })
}
