// Dismissing a class from its register, and undoing that.
import test_tabs { BrowserTab, css }
import server/scenarios { becomes_true, kill, start, wait }
import ./board { figures_on }
import ./corrections { TeachingFacts }
import ./helpers { Center, ash_here, at_sample_center, dividing_group, monday, oak_here }
import ./logbook
import ./people { invited }
import ./register

// Opens Tina's question.
fn Center.ask(self, class: Str) -> BrowserTab {
  tab = @open_register(class)
  tab.click("Dismiss the class")
  tab
}

fn question_on(tab: BrowserTab) -> List<Text> { tab.texts(css("dialog p:not(.alert)")) }

fn notice_on(tab: BrowserTab) -> List<Text> { tab.texts(css(".dismissal p")) }
fn buttons_on(tab: BrowserTab) -> List<Text> { tab.texts(css(".dismissal button")) }

// Opens a register that hears of no more changes until it's pressed.
fn Center.stale_register_of(self, class: Str) -> BrowserTab {
  tab = @open_register(class, person: @admin)
  tab.set_network(:offline)
  tab
}

fn undo_from_stale(tab: BrowserTab, class: Str, refusal: Str) {
  tab.click("Undo {class}'s dismissal")
  tab.set_network(:ok)
  expect becomes_true(20s, () => tab.screen().contains(refusal))
}

fn warns(center: Center, class: Str) -> Bool {
  tab = center.ask(class)
  is_warned = tab.screen().contains("{class} has no lesson logged for tonight.")
  tab.click("Cancel")
  is_warned
}

test "a tutor dismisses Oak, and another's board follows" with scenarios, test_tabs {
  at_sample_center(center => {
    wait(30m)
    (before, board_tab) = (center.log_size(), center.admin.open_tab("/board"))
    tab = center.ask("Oak")
    expect question_on(tab) == [
      "This logs out Esther Moyo, Farid Rahimi, Priya Nair, Rosa Delgado, Sean Doyle, and Yvonne Clarke.",
    ]

    tab.click("Log out 6 people")
    expect center.logged_since(before) == oak_here.map(name => "{name} left")
    expect tab.count(css(".whereabouts", text: "Left at 7:30 PM")) == 6
    expect becomes_true(5s, () => figures_on(board_tab) == ["10 of 21", "12", "2"])
    expect center.group("Dividing") == ["Amina Yusuf", "Kofi Mensah", "Grace Okafor"]
    expect tab.count(css("dialog")) == 0 and tab.is_disabled("Dismiss the class")
  })
}

test "the question says who is staying in the side room" with scenarios, test_tabs {
  at_sample_center(center => {
    _ = center.start_session("Dividing", dividing_group)
    expect question_on(center.ask("Elm"))[1] == "Grace Okafor is staying in the side room."
    tab = center.ask("Ash")
    expect question_on(tab) == [
      "This logs out Carlos Mendes, Denise Carter, and Hung Tran.",
      "Amina Yusuf and Kofi Mensah are staying in the side room.",
    ]

    tab.click("Log out 3 people")
    expect center.figures() == (13, 19, 2) and center.in_room() == dividing_group
    expect tab.is_disabled("Dismiss the class")
  })
}

test "a question keeps its names, and those who have moved on are skipped"
    with scenarios, test_tabs {
  at_sample_center(center => {
    (tom, _) = invited("tom", :tutor)
    tab = center.ask("Ash")
    center.arrive(["Joanne Pike"])
    _ = tom.send(Server.register.leave(center.learner["Carlos Mendes"]))
    center.move("Denise Carter", "Elm")
    _ = center.start_session("Place value", ["Hung Tran"])
    expect becomes_true(5s, () => tab.count(css(".room-mark")) == 1)
    expect question_on(tab)
      == ["This logs out Amina Yusuf, Carlos Mendes, Denise Carter, Hung Tran, and Kofi Mensah."]

    before = center.log_size()
    tab.click("Log out 5 people")
    expect center.logged_since(before) == ["Amina Yusuf left", "Kofi Mensah left"]
    expect center.head_count() == 14

    tab.click("Undo Ash's dismissal")
    expect center.head_count() == 16 and center.sheet("Ash").rows[1].whereabouts is :left(_)
  })
}

test "the question warns while the class has no lesson that counts for tonight"
    with scenarios, test_tabs {
  set_time_limit(2m)
  at_sample_center(center => {
    before = center.log_size()
    expect warns(center, "Ash") and center.log_size() == before  // Kofi's catch-up isn't a lesson.

    lesson = center.teach("Ash", "Fractions", ash_here + ["Grace Okafor"])
    expect not warns(center, "Ash") and warns(center, "Elm")

    if each(true, false) {
      center.strike_out("Ash's lesson on Fractions")
    } else {
      facts = TeachingFacts {
        evening: monday.plus_days(-1) else never,
        topic_id: center.topic["Fractions"],
        class_id: center.class["Ash"],
        learner_ids: center.ids(ash_here),
      }

      _ = center.tina.send(Server.corrections.correct_teaching(lesson, facts, "Wrong evening"))
    }

    expect warns(center, "Ash")
    center.ask("Ash").click("Log out 5 people")
    expect center.head_count() == 11
  })
}

test "a question that's left open past midnight is refused" with scenarios, test_tabs {
  at_sample_center(center => {
    wait(4h + 55m)
    tab = center.ask("Ash")
    wait(10m)
    center.arrive(["Amina Yusuf"])  // She's named in the question, and is here again.
    expect becomes_true(5s, () => tab.screen().contains("Ash 1 of 7"))
    tab.click("Log out 5 people")
    expect tab.is_visible("That was for another evening, so nobody has been logged out.")
    expect center.logged_since(0) == ["Amina Yusuf arrived"]
    expect center.tina.send(Server.logbook.page(monday)).lines[0].what == "Ivan Petrov left"
  })
}

test "a coordinator can dismiss a class, and a volunteer has neither button"
    with scenarios, test_tabs {
  at_sample_center(center => {
    tab = center.open_register("Oak", person: center.admin)
    other = center.open_register("Oak", person: invited("val", :volunteer).0)
    expect buttons_on(other) == []
    tab.click("Dismiss the class")
    tab.click("Log out 6 people")
    expect becomes_true(5s, () => notice_on(other) == ["Oak was dismissed at 7:00 PM."])
    expect buttons_on(other) == [] and buttons_on(tab) == ["Undo", "Dismiss the class"]
    expect center.head_count() == 10
  })
}

test "another tutor can undo a dismissal after a restart, but only once" with scenarios, test_tabs {
  at_sample_center(center => {
    (tom, _) = invited("tom", :tutor)
    wait(30m)
    since = center.open_register("Oak").texts(css(".whereabouts"))
    center.ask("Oak").click("Log out 6 people")
    kill()
    start([])
    wait(10m)
    (tab, stale) = (center.open_register("Oak", person: tom), center.stale_register_of("Oak"))
    expect notice_on(tab) == ["Oak was dismissed at 7:30 PM."]
    expect notice_on(center.open_register("Elm", person: tom)) == []

    tab.click("Undo Oak's dismissal")
    expect center.figures() == (16, 22, 2) and tab.texts(css(".whereabouts")) == since
    expect notice_on(tab) == ["Oak was dismissed at 7:30 PM, and that was undone."]
    expect buttons_on(tab) == ["Dismiss the class"]
    undo_from_stale(stale, "Oak", "That dismissal has already been undone.")
  })
}

test "only a class's last dismissal can be undone" with scenarios, test_tabs {
  at_sample_center(center => {
    id = center.start_session("Dividing", dividing_group)
    center.ask("Ash").click("Log out 3 people")
    stale = center.stale_register_of("Ash")
    wait(20m)
    _ = center.finish(id, dividing_group)
    tab = center.ask("Ash")
    tab.click("Log out 2 people")
    expect center.figures() == (11, 14, 6) and notice_on(tab) == ["Ash was dismissed at 7:20 PM."]

    undo_from_stale(stale, "Ash", "Ash has been dismissed again since then.")
    expect center.head_count() == 11
    tab.click("Undo Ash's dismissal")
    here = center.sheet("Ash").rows.filter(it => it.whereabouts is :here(_))
    expect here.map(it => it.name) == ["Amina Yusuf", "Kofi Mensah"]
    expect buttons_on(tab) == ["Dismiss the class"]
  })
}

test "Monday's dismissal can't be undone on Tuesday" with scenarios, test_tabs {
  at_sample_center(center => {
    wait(4h + 55m)
    _ = center.dismiss("Oak", oak_here)
    stale = center.stale_register_of("Oak")
    wait(10m)
    tab = center.open_register("Oak")
    expect notice_on(tab) == [] and buttons_on(tab) == ["Dismiss the class"]
    undo_from_stale(stale, "Oak", "That was another evening's dismissal")
    expect center.tina.send(Server.logbook.page(monday)).lines.all(it => not it.is_strike_out)
  })
}
