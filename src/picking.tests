// Picking learners by typing their names, in the lesson form and in a correction.
import test_tabs { BrowserTab, css }
import server/scenarios
import ./helpers { Center, ash_here, at_sample_center, elm_here, oak_here, ticks_on }
import ./logbook

const not_picked = "That name hasn't been picked. Choose it from the list, or clear it."

test "a lesson isn't logged until the name that's typed in it has been picked"
    with scenarios, test_tabs {
  set_time_limit(5m)
  at_sample_center(center => {
    (tab, size) = (center.open_lesson_form("Ash"), center.log_size())
    way = each("tab", "click", "slip")
    tab.type("From other classes", if way == "slip" { "Grase Okafor" } else { "Grace Okafor" })
    if way == "tab" { tab.press("tab") }
    if way == "slip" { tab.press("enter") } else { tab.click("Log for 5 people") }
    expect center.log_size() == size
    expect tab.has_text(css(".picker"), not_picked) and ticks_on(tab) == ash_here

    // A phone's keyboard may add the space.
    tab.type("From other classes", each("Grace Okafor", "Grace Okafor "))
    tab.press("enter")
    expect center.log_size() == size and not tab.is_visible(not_picked)
    tab.click("Log for 6 people")
    expect center.logged_since(size) == ["Ash's lesson on Fractions"]
    expect center.figures() == (16, 21, 2)
    expect center.group("Fractions") == ["Bilal Hussain", "Rosa Delgado"]
  })
}

test "a correction isn't saved while a name is typed in it, but a space doesn't count"
    with scenarios, test_tabs {
  at_sample_center(center => {
    number = center.teach("Ash", "Fractions", ash_here)
    tab = center.tina.open_tab("/log/{number}")
    tab.type("Evening", "2027-02-28")
    tab.type("Reason for the change", "Wrong night")
    tab.type("Who was taught", "Grase Okafor")
    tab.press("enter")
    expect center.tina.send(Server.logbook.history(number)).versions.size == 1
    expect tab.has_text(css(".picker"), not_picked)
    expect tab.value("Evening") == "2027-02-28"
    expect tab.value("Reason for the change") == "Wrong night"

    tab.type("Who was taught", " ")
    if each(false, true) { tab.press("enter") } else { tab.click("Save the correction") }
    versions = center.tina.send(Server.logbook.history(number)).versions
    expect versions.map(it => "{it.evening}") == ["2027-03-01", "2027-02-28"]
    expect versions[1].taught_to == ash_here.join(", ")
  })
}

test "changing the evening empties the field, which then doesn't stop the lesson"
    with scenarios, test_tabs {
  at_sample_center(center => {
    tab = center.open_lesson_form("Ash")
    tab.type("From other classes", "Grase Okafor")
    tab.press("enter")
    tab.type("Evening", "2027-02-26")
    expect tab.value("From other classes") == "" and not tab.is_visible(not_picked)
    tab.click("Log for 6 people")  // Only Joanne was away.
    expect tab.is_visible("The lesson is logged.")
  })
}

table Words | text: Str {
  whole     | "Grace Okafor"
  part      | "ros"
  slip      | "Grase Okafor"
  own_class | "Amina Yusuf"
  spaces    | "  "
  nothing   | ""
}

type Key = enter | tab | down
type Step = type_in(Words) | press(Key) | reload | save

const everyone: List<Text> = ash_here + elm_here + oak_here

test "whatever is typed, a form saves just the people that it names, or else nothing" (
  is_correction: Bool,
  steps: [Step; 5],
) with scenarios, test_tabs {
  set_time_limit(10m)
  at_sample_center(center => {
    number = center.teach("Ash", "Rounding", ash_here)
    size = center.log_size()
    tab = center.tina.open_tab(if is_correction { "/log/{number}" } else { "/register" })
    field = if is_correction { "Who was taught" } else { "From other classes" }
    opening: List<Step> = [:reload]
    for step in opening + steps + [Step.save] {
      typed = if step is :reload { "" } else { tab.value(field) }
      named = tab.texts(css(".tick:has(:checked), .picker .chip")).join(" ")
      match step {
        :type_in(words) => tab.type(field, words.text)
        :press(key) => tab.press_in(field, key.name)
        :save => tab.click(css("form:has(.picker) .primary"))
        :reload => {
          tab.reload()
          if is_correction { fill_in_correction(tab) } else { tab.click("Log a lesson") }
        }
      }

      if center.log_size() > size {
        expect typed.is_blank()
        expect center.tina.send(Server.logbook.page()).lines[0].taught_to
          == everyone.filter(it => named.contains(it)).sorted().join(", ")
        return
      }

      if step is :save {
        expect not typed.is_blank() and tab.value(field) == typed
        expect tab.has_text(css(".picker"), not_picked)
      }
    }
  })
}

fn fill_in_correction(tab: BrowserTab) {
  tab.type("Topic", "Fractions")
  tab.type("Reason for the change", "Wrong topic")
}
