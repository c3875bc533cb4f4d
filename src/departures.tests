// A departure counts only while an arrival comes before it.
import test_tabs { css }
import server/scenarios { wait }
import ./corrections { MovementFacts }
import ./helpers { Center, at, at_center, at_sample_center }
import ./logbook
import ./register

// Returns what the record's screen says of the newest evening.
fn monday_of(center: Center, name: Str) -> Text {
  row = center.tina.open_tab("/learners/{center.learner[name]}").texts(css(".evenings li"))[0]
  row.strip_prefix("Monday, March 1, 2027 ") else panic("their newest evening is {row}")
}

fn on_register(center: Center, class: Str, name: Str) -> Text {
  tab = center.open_register(class)
  row = tab.texts(css(".list strong")).find(name) else never
  tab.texts(css(".whereabouts"))[row]
}

// Joanne is logged in at 19:05 and out at 19:10, and Ash is taught without her. Her arrival is then
// struck out. Returns the numbers of that strike-out and of the departure.
fn strand_joanne(center: Center) -> (Int, Int) {
  joanne = center.learner["Joanne Pike"]
  wait(5m)
  arrival = center.tina.send(Server.register.arrive(joanne))
  wait(5m)
  departure = center.tina.send(Server.register.leave(joanne))
  _ = center.teach("Ash", "Fractions", ["Amina Yusuf"])
  (center.tina.send(Server.corrections.strike_out(arrival, "A slip")), departure)
}

test "a departure whose arrival is struck out isn't attendance" with scenarios, test_tabs {
  at_sample_center(center => {
    (_, departure) = strand_joanne(center)
    expect monday_of(center, "Joanne Pike")
      == "Missed Fractions Arrived at 7:05 PM (corrected) Left at 7:10 PM (corrected) Away"
    expect on_register(center, "Ash", "Joanne Pike") == "Not here yet"
    expect center.leave("Joanne Pike") fails e
      and e.message == "Nobody has logged Joanne Pike arriving tonight."

    line = center.tina.send(Server.logbook.history(departure)).line
    expect line.what == "Joanne Pike left" and line.replaced_by is none and line.may_correct
    expect center.tina.send(Server.corrections.strike_out(departure, "A slip")) succeeds
  })
}

test "a departure counts again once its arrival is put back" with scenarios, test_tabs {
  at_sample_center(center => {
    (struck, _) = strand_joanne(center)
    joanne = center.learner["Joanne Pike"]
    as_logged = MovementFacts { learner_id: joanne, direction: :arrived, time: at(19, 5) }
    _ = center.tina.send(Server.corrections.correct_movement(struck, as_logged, "She did come"))
    expect monday_of(center, "Joanne Pike")
      == "Arrived at 7:05 PM Left at 7:10 PM Missed Fractions Came"
    expect center.head_count() == 16
  })
}

test "a later arrival is accepted, and doesn't make the departure count" with scenarios, test_tabs {
  at_sample_center(center => {
    _ = strand_joanne(center)
    wait(20m)
    center.tina.open_tab("/register").click("Joanne Pike arrived")
    expect center.head_count() == 17
    evening = copy center.record_of("Joanne Pike").evenings[0]
    expect evening.was_here and evening.notes == [:arrived(at(19, 30)), :missed("Fractions")]
    expect evening.taken_back == [:arrived(at(19, 5)), :left(at(19, 10))]
  })
}

test "a departure needs one arrival, of the same learner" with scenarios, test_tabs {
  at_sample_center(center => {
    (olena, terry) = (center.learner["Olena Bondar"], center.learner["Terry Walsh"])
    wait(5m)
    arrivals = [center.tina, center.admin].map(it => it.send(Server.register.arrive(olena)))
    wait(5m)
    departure = center.tina.send(Server.register.leave(olena))
    _ = center.tina.send(Server.corrections.strike_out(arrivals[each(0, 1)], "Logged twice"))
    expect monday_of(center, "Olena Bondar") == "Arrived at 7:05 PM Left at 7:10 PM Came"

    terrys = MovementFacts { learner_id: terry, direction: :left, time: at(19, 10) }
    _ = center.tina.send(Server.corrections.correct_movement(departure, terrys, "Wrong name"))
    expect on_register(center, "Ash", "Olena Bondar") == "Here since 7:05 PM"
    expect on_register(center, "Elm", "Terry Walsh") == "Not here yet"
    expect monday_of(center, "Terry Walsh") == "Left at 7:10 PM (corrected)"
  })
}

test "last night's arrival, under tonight's date, doesn't make the register say Left"
    with scenarios {
  at_center(center => {
    wait(16h)
    center.arrive(["Ann"])  // It's 7 on Monday evening in Chicago, but Tuesday in UTC.
    center.set_zone("America/Chicago")
    wait(23h)
    center.arrive(["Ann"])
    center.leave("Ann")
    _ = center.tina.send(Server.corrections.strike_out(2, "A slip"))
    expect center.tina.send(Server.register.tonight()).sheets[0].rows[0].whereabouts is :not_arrived
  })
}
