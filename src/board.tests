import calls
import tasks
import test_tabs { BrowserTab, css }
import server/scenarios { becomes_true, kill, start, wait }
import ./helpers { at_center }
import ./register
import ./learners

pub fn ranking_on(tab: BrowserTab) -> List<Text> { tab.texts(css(".topic")) }

// In order, these are the people here, their open gaps, and the gaps closed tonight.
pub fn figures_on(tab: BrowserTab) -> List<Text> { tab.texts(css(".figures dd")) }

test "the board gathers names across classes, and puts what's needed next first"
    with scenarios, test_tabs {
  at_center(center => {
    center.start_evening()
    tab = center.admin.open_tab(each("/", "/display"))
    expect ranking_on(tab) == ["Division", "Money", "Time"]
    expect figures_on(tab) == ["4 of 5", "6", "0"]
    expect tab.texts(css(".size")) == ["2", "3", "1"]
    expect tab.texts(css(".share h3")) == ["Elm, Room 1", "Oak, Room 2"]
    expect tab.texts(css(".share li")) == ["Bo", "Ed"]
    expect tab.texts(css(".share p")) == ["Needed for Fractions"]
    expect tab.texts(css(".queue .names")) == ["Ann, Bo, Di", "Ann"]
    expect tab.texts(css(".why")) == ["Teach next: a lesson needs it"]
    expect tab.texts(css(".urgent .topic")) == ["Division"]
  })
}

test "the board follows people as they come and go, and is empty the next day"
    with scenarios, test_tabs {
  at_center(center => {
    center.start_evening()
    tab = center.admin.open_tab("/board")
    center.arrive(["Cy"])
    expect becomes_true(5s, () => tab.texts(css(".size")) == ["3", "4", "2"])

    // Ed has still missed Division, but his class's next lesson doesn't need it.
    for name in ["Bo", "Cy"] { center.leave(name) }
    expect becomes_true(5s, () => ranking_on(tab) == ["Money", "Division", "Time"])
    expect figures_on(tab) == ["3 of 5", "4", "0"]
    expect tab.texts(css(".why")) == ["Teach next: the most missed"]

    tab.hide()
    wait(15h)
    tab.show()
    expect becomes_true(5s, () => tab.is_visible("Nobody is in the building"))
  })
}

test "two tutors who log the same arrival at once count one person" with scenarios {
  at_center(center => {
    _ = center.teach("Elm", "Money", ["Bo"])
    simulate(only: [], () => {
      tutors = [copy center.tina, copy center.admin]
      _ = tasks.map_index(2, i => tutors[i].send(Server.register.arrive(center.learner["Ann"])))
      board = center.admin.send(Server.board.tonight())
      expect board.present == 1 and board.open_gaps == 1 and board.suggestions[0].size == 1

      center.leave("Ann")
      expect center.admin.send(Server.board.tonight()).present == 0
    })
  })
}

test "a display that's left on picks up again after the server restarts" with scenarios, test_tabs {
  at_center(center => {
    center.start_evening()
    wall = center.admin.open_tab("/display")
    kill()
    wait(10s)
    start([])
    _ = center.catch_up("Division", ["Bo", "Ed"])
    expect becomes_true(1m, () => ranking_on(wall) == ["Money", "Time"])
  })
}

test "the board says so when everyone here is caught up" with scenarios, test_tabs {
  at_center(center => {
    center.arrive(["Ann"])
    _ = center.teach("Elm", "Money", ["Ann"])
    expect center.admin.open_tab("/board").is_visible("Everyone here is caught up")
  })
}

test "gaps follow a learner who changes class, and one who withdraws isn't counted"
    with scenarios, test_tabs {
  at_center(center => {
    center.start_evening()
    listed = center.admin.send(Server.learners.list())
    for learner in listed[..2] {
      class_id = if learner.details.name == "Ann" { center.class["Oak"] } else { none }
      change =
        calls.Edit.of(learner.details, learners.LearnerDetails { ..learner.details, class_id })
      _ = center.admin.send(Server.learners.update(learner.id, change))
    }

    // Ann is now in Oak, which hasn't covered Time, and Bo has withdrawn.
    tab = center.admin.open_tab("/board")
    expect ranking_on(tab) == ["Money", "Division"] and figures_on(tab) == ["3 of 4", "3", "0"]
    expect center.arrive(["Bo"]) fails e and e.message == "Bo has withdrawn from the course."
  })
}
