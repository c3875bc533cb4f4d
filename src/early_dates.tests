// Nothing is taught before 2000, so an earlier date is a slip in the year.
import test_tabs { css }
import time { Date }
import server/scenarios
import ./corrections { TeachingFacts }
import ./helpers { at_center }
import ./logbook
import ./teaching

const year_27 = Date { year: 27, month: 1, day: 5 }
const last_refused = Date { year: 1999, month: 12, day: 31 }
const first_allowed = Date { year: 2000, month: 1, day: 1 }
const refusal = "That evening is before 2000. Check the year."

test "teaching can't be logged for an evening before 2000, or corrected to one" with scenarios {
  at_center(center => {
    (elm, money, ann) = (center.class["Elm"], center.topic["Money"], center.learner["Ann"])
    (lesson, catch_up) = (center.teach("Elm", "Money", ["Ann"]), center.catch_up("Money", ["Ann"]))
    evening = each(year_27, last_refused, first_allowed)
    facts = TeachingFacts { evening, topic_id: money, class_id: elm, learner_ids: [ann] }
    for call in [
      Server.teaching.log_lesson(elm, money, [ann], evening),
      Server.corrections.correct_teaching(lesson, facts, "Wrong day"),
      Server.corrections.correct_teaching(
        catch_up,
        TeachingFacts { ..facts, class_id: none },
        "Wrong day",
      ),
    ] {
      if evening == first_allowed {
        expect center.tina.send(call) succeeds
      } else {
        expect center.tina.send(call) fails e and e.message == refusal
      }
    }

    expect center.tina.send(Server.logbook.page(evening)).lines.size
      == if evening == first_allowed { 3 } else { 0 }
  })
}

test "the lesson form says what's wrong with a date, though it has ticked nobody for it"
    with scenarios, test_tabs {
  at_center(center => {
    center.arrive(["Ann"])
    tab = center.open_lesson_form("Elm")
    (typed, reason) = each(("1999-12-31", refusal), ("2028-03-01", "That evening hasn't come yet."))
    tab.type("Evening", typed)
    tab.click("Log for 0 people")
    expect tab.has_text(css("dialog"), reason)
  })
}

// A date field takes a year below 1000 as half typed, so this never reaches the server.
test "the lesson form says to check a year of 27, and can't be saved" with scenarios, test_tabs {
  at_center(center => {
    tab = center.open_lesson_form("Elm")
    tab.type("Evening", "0027-01-05")
    expect tab.is_visible("Choose an evening, and check the year.")
    expect tab.is_disabled(css("dialog .primary"))
  })
}
