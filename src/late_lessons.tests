// Whom the lesson form ticks when its evening is changed.
import test_tabs { BrowserTab, css }
import server/scenarios { wait }
import ./helpers { Center, at_center, at_sample_center, monday, ticks_on }
import ./learners
import ./logbook
import ./model { class_names, people }
import ./model_replies
import ./model_steps { Lesson, Pick, Play, Step }

// Returns those who are chosen under "From other classes".
fn visitors_on(tab: BrowserTab, center: Center) -> List<Text> {
  center.learner.keys().filter(it => tab.has_text(css(".picker"), it))
}

test "a lesson that's logged late goes to those who came that evening" with scenarios, test_tabs {
  at_sample_center(center => {
    wait(24h)
    center.arrive(["Joanne Pike"])
    tab = center.open_lesson_form("Ash")
    expect ticks_on(tab) == ["Joanne Pike"]
    tab.type("Evening", "2027-03-01")
    expect ticks_on(tab)
      == ["Amina Yusuf", "Carlos Mendes", "Denise Carter", "Hung Tran", "Kofi Mensah"]
    expect tab.is_visible("The ticks come from who came on Monday, March 1, 2027.")
    tab.click("Log for 5 people")

    in_ash = center.tina.send(Server.learners.list()).filter(it => it.class_name == "Ash")
    expect in_ash
        .filter(it => it.gaps.any(gap => gap.title == "Fractions"))
        .map(it => Text(it.details.name))
      == ["Joanne Pike", "Olena Bondar"]
    evening = copy center.record_of("Joanne Pike").evenings[1]
    expect evening.date == monday
      and not evening.was_here
      and evening.notes == [:missed("Fractions")]
  })
}

test "each change of evening sets the ticks afresh" with scenarios, test_tabs {
  at_sample_center(center => {
    wait(24h)
    center.arrive(["Terry Walsh"])
    tab = center.open_lesson_form("Elm")
    tab.type("From other classes", "Wei")
    tab.click(css("[role=option]", text: "Wei Zhang"))
    tab.press("tab")

    tab.type("Evening", "2027-03-01")
    expect ticks_on(tab) == [
      "Bilal Hussain", "Grace Okafor", "Ivan Petrov", "Lucia Romero", "Marcus Bell", "Nadia Haddad",
    ]
    expect visitors_on(tab, center) == []
    tab.type("Evening", "2027-02-28")
    expect ticks_on(tab) == []
    tab.type("Evening", "2027-03-02")
    expect ticks_on(tab) == ["Terry Walsh"]
    expect tab.is_visible("The ticks come from who is here on Tuesday, March 2, 2027.")
  })
}

test "the ticks go by who was in the class that evening" with scenarios, test_tabs {
  at_sample_center(center => {
    wait(24h)
    center.move("Carlos Mendes", "Oak")
    center.move("Priya Nair", "Ash")
    center.move("Hung Tran", none)
    tab = center.open_lesson_form("Ash")
    tab.type("Evening", "2027-03-01")
    expect ticks_on(tab) == ["Amina Yusuf", "Denise Carter", "Kofi Mensah"]
    expect visitors_on(tab, center) == ["Carlos Mendes"]
    expect not tab.is_checked("Priya Nair") and not tab.has_text(css("dialog"), "Hung Tran")

    tab.click("Kofi Mensah")
    center.arrive(["Joanne Pike"])  // A colleague's entry doesn't set them afresh.
    wait(5s)
    tab.click("Log for 3 people")
    expect center.tina.send(Server.logbook.page(monday)).lines[0].taught_to
      == "Amina Yusuf, Carlos Mendes, Denise Carter"
  })
}

test "while an evening's ticks can't be fetched, there are none, and nothing can be saved"
    with scenarios, test_tabs {
  at_center(center => {
    center.arrive(["Ann"])
    wait(24h)
    center.arrive(["Bo"])
    tab = center.open_lesson_form("Elm")
    tab.set_network(:offline)
    tab.type("Evening", "2027-03-01")
    wait(each(1s, 2m))
    expect ticks_on(tab) == [] and tab.is_disabled("Cy") and tab.is_disabled("From other classes")
    expect tab.is_disabled(css("dialog .primary"))
    tab.press_in("Evening", "enter")

    tab.set_network(:ok)
    wait(1m)
    expect ticks_on(tab) == ["Ann"]
    expect center.tina.send(Server.logbook.page(monday)).lines.size == 1
  })
}

// All that can decide who came to a class on one evening.
data Day {
  arrivals: [Pick; 3],
  leaver: Pick,
  lesson: Lesson,
  struck: (Bool, Pick)?,
  corrected: (Pick, Lesson)?,
  enrolled: (Pick, Pick?)?,
}

fn Day.steps(self) -> List<Step> {
  var steps = @arrivals.map(it => Step.arrive(it, false))
  steps += [Step.leave(@leaver), :teach(@lesson)]
  if @struck is some((is_move, fact)) { steps.push(:strike_out(is_move, fact)) }
  if @corrected is some((fact, lesson)) { steps.push(:correct_teaching(fact, lesson)) }
  if @enrolled is some((person, class)) { steps.push(:enroll(person, class)) }
  steps
}

test "the form ticks just who came to that class, on whichever evening it shows" (days: [Day; 3])
    with scenarios, test_tabs {
  set_time_limit(10m)
  at_center(small => {
    var play = Play { center: small }
    for turn, day in days {
      if turn > 0 { play.pass(24 * 60) }
      for step in day.steps() { play.take_step(step) }
    }

    Play { center, model } = play
    for class in class_names {
      tab = center.open_lesson_form(class)
      for days_ago in [1, 0, 2, 3, -1] {
        date = model.date.plus_days(-days_ago) else never
        tab.type("Evening", "{date}")
        ticked = (ticks_on(tab) + visitors_on(tab, center)).sorted()
        came = people.filter(person => {
          model_replies.record_of(model, person).evenings.any(it => it.date == date and it.was_here)
        })

        expect ticked.all(it => came.has(it))
        expect ticked == came.filter(it => {
          model.was_in(it, class, date)
            and if days_ago == 0 { model.is_here(it) } else { model.class_of.has(it) }
        })
      }
    }
  })
}

test "a slow reply about one evening doesn't tick the next that's chosen"
    with scenarios, test_tabs {
  at_center(center => {
    for name in ["Ann", "Bo"] {
      center.arrive([name])
      wait(24h)
    }

    center.arrive(["Cy"])
    tab = center.open_lesson_form("Elm")
    tab.set_network(:late_reply(1s), only: "who_came")
    tab.type("Evening", "2027-03-01")
    expect tab.is_visible("Finding who came on Monday, March 1, 2027…") and ticks_on(tab) == []
    (chosen, came) = each(("2027-03-02", "Bo"), ("2027-03-03", "Cy"))
    tab.type("Evening", chosen)
    wait(10s)
    expect ticks_on(tab) == [came]
  })
}

test "with no evening, nobody is ticked and nothing can be saved" with scenarios, test_tabs {
  at_center(center => {
    center.arrive(["Ann"])
    tab = center.open_lesson_form("Elm")
    tab.type("Evening", "")
    expect ticks_on(tab) == [] and tab.is_disabled(css("dialog .primary"))
    tab.type("Evening", "2027-03-01")
    expect ticks_on(tab) == ["Ann"]
  })
}

test "a form that's open at midnight keeps its evening and its ticks" with scenarios, test_tabs {
  at_center(center => {
    wait(14h + 59m)
    center.arrive(["Ann", "Bo"])
    tab = center.open_lesson_form("Elm")
    tab.click("Bo")
    wait(2m)
    tab.click("Log for 1 person")
    expect center.tina.send(Server.logbook.page(monday)).lines[0].taught_to == "Ann"
  })
}

test "the form that corrects a lesson keeps its people" with scenarios, test_tabs {
  at_center(center => {
    center.arrive(["Ann"])
    wait(24h)
    tab = center.tina.open_tab("/log/{center.teach("Elm", "Money", ["Bo"])}")
    tab.type("Evening", "2027-03-01")
    tab.type("Reason for the change", "Wrong day")
    tab.click("Save the correction")
    expect center.tina.send(Server.logbook.page(monday)).lines[0].taught_to == "Bo"
  })
}
