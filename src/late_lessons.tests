// Whom the lesson form ticks when its evening is changed.
import test_tabs { BrowserTab, css }
import time { Date }
import server/scenarios { wait }
import ./helpers { Center, at_sample_center }
import ./learners
import ./logbook

const monday = Date { year: 2027, month: 3, day: 1 }

fn open_form(center: Center, class: Str) -> BrowserTab {
  tab = center.tina.open_tab("/register?class={center.class[class]}")
  tab.click("Log a lesson")
  tab
}

fn ticks_on(tab: BrowserTab) -> List<Text> {
  tab.texts(css(".tick")).filter(it => tab.is_checked(it))
}

// Returns those who are chosen under "From other classes".
fn visitors_on(tab: BrowserTab, center: Center) -> List<Text> {
  center.learner.keys().filter(it => tab.has_text(css(".picker"), it))
}

test "a lesson that's logged late goes to those who came that evening" with scenarios, test_tabs {
  at_sample_center(center => {
    wait(24h)
    center.arrive(["Joanne Pike"])
    tab = open_form(center, "Ash")
    expect ticks_on(tab) == ["Joanne Pike"]
    tab.type("Evening", "2027-03-01")
    expect ticks_on(tab)
      == ["Amina Yusuf", "Carlos Mendes", "Denise Carter", "Hung Tran", "Kofi Mensah"]
    expect tab.is_visible("The ticks come from who came on Monday, March 1, 2027.")
    tab.click("Log for 5 people")

    in_ash = center.tina.send(Server.learners.list()).filter(it => it.class_name == "Ash")
    expect in_ash
        .filter(it => it.gaps.any(gap => gap.title == "Fractions"))
        .map(it => Text(it.details.name))
      == ["Joanne Pike", "Olena Bondar"]
    evening = copy center.record_of("Joanne Pike").evenings[1]
    expect evening.date == monday
      and not evening.was_here
      and evening.notes == [:missed("Fractions")]
  })
}

test "each change of evening sets the ticks afresh" with scenarios, test_tabs {
  at_sample_center(center => {
    wait(24h)
    center.arrive(["Terry Walsh"])
    tab = open_form(center, "Elm")
    tab.type("From other classes", "Wei")
    tab.click(css("[role=option]", text: "Wei Zhang"))
    tab.press("tab")

    tab.type("Evening", "2027-03-01")
    expect ticks_on(tab) == [
      "Bilal Hussain", "Grace Okafor", "Ivan Petrov", "Lucia Romero", "Marcus Bell", "Nadia Haddad",
    ]
    expect visitors_on(tab, center) == []
    tab.type("Evening", "2027-02-28")
    expect ticks_on(tab) == []
    tab.type("Evening", "2027-03-02")
    expect ticks_on(tab) == ["Terry Walsh"]
    expect tab.is_visible("The ticks come from who is here on Tuesday, March 2, 2027.")
  })
}

test "the ticks go by who was in the class that evening" with scenarios, test_tabs {
  at_sample_center(center => {
    wait(24h)
    center.move("Carlos Mendes", "Oak")
    center.move("Priya Nair", "Ash")
    center.move("Hung Tran", none)
    tab = open_form(center, "Ash")
    tab.type("Evening", "2027-03-01")
    expect ticks_on(tab) == ["Amina Yusuf", "Denise Carter", "Kofi Mensah"]
    expect visitors_on(tab, center) == ["Carlos Mendes"]
    expect not tab.is_checked("Priya Nair") and not tab.has_text(css("dialog"), "Hung Tran")

    tab.click("Kofi Mensah")
    center.arrive(["Joanne Pike"])  // A colleague's entry doesn't set them afresh.
    wait(5s)
    tab.click("Log for 3 people")
    expect center.tina.send(Server.logbook.page(monday)).lines[0].taught_to
      == "Amina Yusuf, Carlos Mendes, Denise Carter"
  })
}
