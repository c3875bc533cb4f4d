import calls { Seen }
import test_tabs { css }
import server/scenarios
import ./account { signed_in }
import ./classes { ClassDetails }
import ./helpers { at_sample_center }
import ./main { play }

test "a coordinator adds learners, who can't share a name, and withdraws one"
    with scenarios, test_tabs {
  play(() => {
    admin = signed_in("admin")
    _ = admin.send(Server.classes.add(ClassDetails { name: "Oak", room: "Room 1" }))
    tab = admin.open_tab("/learners")
    for name in ["Bo", "Ann", "ann"] {
      tab.click("Add a learner")
      tab.type("Name", name)
      tab.click("Save")
    }

    expect tab.is_visible("Another learner has that name. Add something to tell them apart.")
    tab.click("Cancel")
    tab.click("Edit Bo")
    tab.type("Class", "Withdrawn")
    tab.click("Save")
    expect tab.texts(css("td:nth-child(-n + 2)")) == ["Ann", "Oak", "Bo", "Withdrawn"]
  })
}

test "a class can be removed only while it's empty, and then takes no learners" with scenarios {
  play(() => {
    admin = signed_in("admin")
    elm = admin.send(Server.classes.add(ClassDetails { name: "Elm", room: "Room 2" }))
    oak = admin.send(Server.classes.add(ClassDetails { name: "Oak", room: "Room 1" }))
    _ = admin.send(Server.learners.add(LearnerDetails { name: "Ann", class_id: oak }))
    seen = admin.send(Server.classes.list())

    expect admin.send(Server.classes.remove(Seen.of(seen[1]))) fails e
      and e.message == "Move Oak's learners to another class first."
    admin.send(Server.classes.remove(Seen.of(seen[0])))
    expect admin.send(Server.learners.add(LearnerDetails { name: "Bo", class_id: elm })) fails e
      and e.message == "That class has been removed."
  })
}

test "a second space doesn't make a name different" with scenarios {
  play(() => {
    admin = signed_in("admin")
    _ = admin.send(Server.learners.add(LearnerDetails { name: "Ann Lee", class_id: none }))
    expect admin.send(Server.learners.add(LearnerDetails {
      name: "Ann  Lee",
      class_id: none,
    })) fails e and e.message == "Another learner has that name. Add something to tell them apart."
  })
}

test "the search finds a learner by name, and not by a topic that they missed"
    with scenarios, test_tabs {
  at_sample_center(center => {
    tab = center.tina.open_tab("/learners")
    tab.type(css("input[type=search]"), "Okafor")
    expect tab.texts(css(".row-link")) == ["Grace Okafor"]
    tab.type(css("input[type=search]"), "Dividing")
    expect tab.texts(css(".row-link")) == []
  })
}
