import test_tabs { css }
import server/scenarios { wait }
import ./corrections
import ./helpers { at, at_center }
import ./learners

test "a record has the learner's gaps, most pressing first, and each of their evenings"
    with scenarios, test_tabs {
  at_center(center => {
    for topic in ["Money", "Division"] { _ = center.teach("Elm", topic, ["Ann"]) }
    wait(24h)
    _ = center.teach("Oak", "Money", ["Di"])  // That evening has nothing to do with Bo.
    wait(24h)
    center.arrive(["Bo"])
    wait(5m)
    center.arrive(["Bo"])
    _ = center.teach("Elm", "Time", ["Bo"])
    wait(1h)
    center.leave("Bo")

    tab = center.tina.open_tab("/learners")
    expect tab.texts(css("tr:has(.urgent) .row-link")) == ["Bo", "Cy"]
    expect tab.texts(css("td:nth-child(3)")) == ["1", "2", "3", "0", "1"]
    tab.click("Bo")
    expect tab.texts(css(".stats dd")) == ["1 of 5", "2", "1", "Fractions"]
    expect tab.texts(css(".to-catch-up strong")) == ["Division", "Money"]
    expect tab.texts(css(".to-catch-up .urgent")) == ["Needed for Fractions"]
    expect tab.texts(css(".path small"))
      == ["To catch up on", "To catch up on", "Done", "Next lesson", "Still to come"]
    expect tab.texts(css(".evenings strong"))
      == ["Wednesday, March 3, 2027", "Monday, March 1, 2027"]
    expect tab.texts(css(".evenings .badge")) == ["Came", "Away"]
    expect tab.texts(css(".evenings small")) == [
      "Arrived at 9:00 AM", "Left at 10:05 AM", "Lesson on Time", "Missed Money", "Missed Division",
    ]
  })
}

test "what has been struck out stays in a record, but isn't attendance" with scenarios, test_tabs {
  at_center(center => {
    center.arrive(["Bo"])
    _ = center.teach("Elm", "Money", ["Bo"])
    for number in [1, 2] {
      _ = center.tina.send(Server.corrections.strike_out(number, "That was Cy"))
    }

    tab = center.tina.open_tab("/learners/{center.learner["Bo"]}")
    expect tab.texts(css("del")) == ["Arrived at 9:00 AM", "Lesson on Money"]
    expect tab.texts(css(".stats dd")) == ["0 of 5", "0", "0", "Money"]
    expect not tab.screen().contains("Cy")
  })
}

test "an arrival that's given to someone else moves from one record to the other" with scenarios {
  at_center(center => {
    center.arrive(["Bo"])
    (ann, bo) = (center.learner["Ann"], center.learner["Bo"])
    eight = at(8, 0)
    facts = corrections.MovementFacts { learner_id: ann, direction: :arrived, time: eight }
    _ = center.tina.send(Server.corrections.correct_movement(1, facts, "Wrong name"))

    expect center.tina.send(Server.learners.record_of(ann)).evenings[0].notes == [:arrived(eight)]
    evening = copy center.tina.send(Server.learners.record_of(bo)).evenings[0]
    expect not evening.was_here and evening.notes.is_empty() and evening.taken_back.size == 1
  })
}
