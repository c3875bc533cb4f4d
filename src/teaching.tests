import calls { Seen }
import tasks
import test_tabs { css }
import server/scenarios { wait }
import ./helpers { at_center }
import ./people { invited }
import ./classes
import ./logbook
import ./roll { PersonName }
import ./topics

test "a lesson goes to whoever is here, and leaves gaps for the rest" with scenarios, test_tabs {
  at_center(center => {
    center.arrive(["Ann", "Bo"])
    center.leave("Bo")
    tab = center.open_lesson_form("Elm")
    tab.type("From other classes", "Di")
    tab.click(css("[role=option]", text: "Di"))
    tab.click("Log for 2 people")
    expect tab.texts(css("li:has(.gap) strong")) == ["Bo", "Cy"]
    expect tab.texts(css(".gap")) == ["Money", "Money"]
    expect tab.texts(css("aside h2")) == ["Division"] and tab.is_visible("1 of 5 topics covered")

    // Di only sat in, so her own class still has that lesson to come.
    tab.click("Oak 0 of 2")
    expect tab.texts(css("aside h2")) == ["Money"] and tab.count(css(".gap")) == 0
  })
}

test "choosing the next lesson shows who isn't ready for it" with scenarios, test_tabs {
  at_center(center => {
    _ = center.teach("Elm", "Division", ["Ann", "Cy"])
    tab = center.tina.open_tab("/register")
    expect tab.count(css(".gap.urgent")) == 0
    tab.click("Change the next lesson")
    tab.click("Percentages")
    expect tab.texts(css("aside h2")) == ["Percentages"]
    expect tab.texts(css("li:has(.gap.urgent) strong")) == ["Bo"]
    expect tab.is_visible("Bo missed something that it builds on.")
  })
}

test "teaching that can't have happened is refused, with the reason" with scenarios {
  at_center(center => {
    (elm, money, ann) = (center.class["Elm"], center.topic["Money"], center.learner["Ann"])
    (call, reason) = each(
      (Server.teaching.log_lesson(elm, money, []), "Choose at least one person who was taught."),
      (
        Server.teaching.log_lesson(elm, money, [ann], Date.of(2027, 3, 2)),
        "That evening hasn't come yet.",
      ),
      (Server.teaching.log_lesson(ClassId(99), money, [ann]), "That class has been removed."),
      (
        Server.teaching.log_catch_up(money, [ann], Date.of(2027, 3, 2)),
        "That evening hasn't come yet.",
      ),
      (Server.teaching.log_catch_up(money, [ann, ann]), "Someone is listed twice."),
      (Server.teaching.log_catch_up(money, [LearnerId(99)]), "There's no such learner."),
      (Server.teaching.log_catch_up(TopicId(99), [ann]), "That topic has been removed."),
    )

    expect center.tina.send(call) fails e and e.message == reason
  })
}

test "a volunteer can log a catch-up, but not a lesson or a plan" with scenarios {
  at_center(center => {
    (val, _) = invited("val", :volunteer)
    (elm, money, ann) = (center.class["Elm"], center.topic["Money"], center.learner["Ann"])
    expect val.send(Server.teaching.log_lesson(elm, money, [ann])) fails e and e.kind is :forbidden
    expect val.send(Server.teaching.choose_next_lesson(elm, money)) fails e and e.kind is :forbidden
    expect val.send(Server.teaching.log_catch_up(money, [ann])) == 1
  })
}

test "a topic or a class that's in the log can't be removed" with scenarios {
  at_center(center => {
    admin = center.admin
    ash = admin.send(Server.classes.add(classes.ClassDetails { name: "Ash", room: "Hall" }))
    _ = admin.send(Server.teaching.log_lesson(ash, center.topic["Money"], [center.learner["Ann"]]))
    expect admin.send(Server.topics.remove(Seen.of(admin.send(Server.topics.list())[0]))) fails e
      and e.message == "Money can't be removed, since it's in the log."
    expect admin.send(Server.classes.remove(Seen.of(admin.send(Server.classes.list())[0]))) fails e
      and e.message == "Ash can't be removed, since it's in the log."
  })
}

test "if a topic is removed just as it's logged, one of the two is refused" with scenarios {
  at_center(center => {
    money = copy center.admin.send(Server.topics.list())[0]
    simulate(only: [], () => {
      replies = tasks.map_index(2, i => if i == 0 {
        center.admin.post_call(Server.topics.remove(Seen.of(money)))
      } else {
        center.tina.post_call(Server.teaching.log_catch_up(money.id, [center.learner["Ann"]]))
      })

      is_kept = center.admin.send(Server.topics.list()).has(money)
      expect replies[0].contains("Money can't be removed, since it's in the log.") == is_kept
      expect replies[1].contains("That topic has been removed.") != is_kept
      expect center.tina.send(Server.logbook.page()).lines.size == Int(is_kept)
    })
  })
}

test "a lesson that's being logged stays with its class when another is added"
    with scenarios, test_tabs {
  at_center(center => {
    tab = center.tina.open_tab("/register")
    tab.click("Log a lesson")
    tab.click("Bo")
    _ = center.admin.send(Server.classes.add(classes.ClassDetails { name: "Ash", room: "Hall" }))
    wait(5s)
    expect tab.is_visible("Log a lesson for Elm") and tab.is_checked("Bo")
  })
}

test "a lesson isn't logged for someone who has dropped off its form" with scenarios, test_tabs {
  at_center(center => {
    center.arrive(["Ann", "Bo"])
    tab = center.open_lesson_form("Elm")
    center.move("Ann", none)
    wait(5s)
    expect not tab.has_text(css("dialog"), "Ann")
    tab.click(css("dialog .primary"))
    expect center.tina.send(Server.logbook.page()).lines[0].taught_to == "Bo"
  })
}

type ClassNumber = Int where 0 <= it <= 1
type LearnerNumber = Int where 0 <= it <= 4

test "a lesson is logged for just the people on its form, whoever is moved meanwhile" (
  moves: [(LearnerNumber, ClassNumber?); 4],
  is_class_added: Bool,
) with scenarios, test_tabs {
  set_time_limit(5m)
  at_center(center => {
    center.arrive(["Ann", "Bo"])
    tab = center.tina.open_tab("/register")
    tab.click("Log a lesson")
    tab.type("From other classes", "Di")
    tab.click(css("[role=option]", text: "Di"))

    var changed = copy center, withdrawn = List<Text>()
    if is_class_added { changed.add_class("Ash", "Hall", []) }
    changed.add_learner("Flo", "Oak")
    for (learner, class) in moves {
      name = PersonName.of(center.learner.keys()[learner]) else never
      center.move(name, class.map(it => center.class.keys()[it]))
      withdrawn.retain(it => it != name)
      if class is none { withdrawn.push(name) }
    }

    wait(5s)
    tab.type("From other classes", "Flo")
    tab.click(css("[role=option]", text: "Flo"))
    tab.press("tab")  // This closes the list of names, which leaves only the chosen ones.
    chosen: List<Text> = ["Ann", "Bo", "Di", "Flo"]
    taught = chosen.filter(it => not withdrawn.has(it))
    in_class = tab.texts(css(".tick"))
    expect taught == changed.learner.keys().filter(name => {
      if in_class.has(name) { tab.is_checked(name) } else { tab.has_text(css(".picker"), name) }
    })

    tab.click(css("dialog .primary"))
    line = copy center.tina.send(Server.logbook.page()).lines[0]
    expect line.what == "Elm's lesson on Money" and line.taught_to == taught.join(", ")
  })
}
