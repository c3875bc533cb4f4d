import test_tabs { css }
import time { Date }
import server/scenarios { kill, start, wait }
import ./account { signed_in }
import ./corrections { MovementFacts }
import ./helpers { Center, at, at_center, monday, oak_here, sample_center }
import ./logbook
import ./main { play }
import ./register { Whereabouts }
import ./side_room

test "a coordinator sets the time zone, but only to a real one" with scenarios, test_tabs {
  play(() => {
    admin = signed_in("admin")
    tab = admin.open_tab("/setup/time-zone")
    tab.type("The center's time zone", "Chicago")
    tab.click("Save")
    expect tab.has_text(css("form"), "That isn't a time zone.")
    tab.type("The center's time zone", "America/Chicago")
    tab.click("Save")
    expect admin.send(Server.time_zone.name()) == "America/Chicago"
    expect tab.has_text(css(".alert"), "The center is on America/Chicago time")
  })
}

const new_york = "America/New_York"

// The sample is loaded on UTC at 18:50 in New York, and the scene begins at 19:05, when that's
// Tuesday.
fn after_utc_midnight(scene: fn(Center)) {
  play(() => {
    wait(14h + 50m)
    center = sample_center()
    wait(15m)
    scene(center)
  })
}

fn Center.whereabouts(self, class: Str, name: Str) -> Whereabouts {
  @sheet(class).rows.first_where(it => it.name == name)?.whereabouts else never
}

test "putting the time zone right doesn't bring back a class that was dismissed" with scenarios {
  after_utc_midnight(center => {
    center.arrive(oak_here)
    wait(25m)
    _ = center.dismiss("Oak", oak_here, evening: monday.plus_days(1) else never)
    wait(5m)
    center.set_zone(new_york)
    if each(false, true) {
      kill()
      start([])
    }

    expect center.admin.send(Server.time_zone.name()) == new_york
    expect center.figures() == (10, 12, 2)
    expect center.group("Dividing") == ["Amina Yusuf", "Kofi Mensah", "Grace Okafor"]
    expect center.start_session("Dividing", ["Farid Rahimi"]) fails e
      and e.message == "Farid Rahimi isn't in the building."
    for name in oak_here { expect center.whereabouts("Oak", name) == :left(at(19, 30)) }

    wait(5m)
    expect center.arrive(["Farid Rahimi"]) fails e and e.message.contains("press Back in")
    center.come_back("Farid Rahimi")
    expect center.figures() == (11, 14, 2)
    expect center.whereabouts("Oak", "Farid Rahimi") == :here(at(19, 40))

    wait(23h + 35m)
    expect center.head_count() == 0
  })
}

test "someone who left and came back is here once the time zone is put right" with scenarios {
  after_utc_midnight(center => {
    center.arrive(["Farid Rahimi", "Sean Doyle"])
    wait(15m)
    for name in ["Farid Rahimi", "Sean Doyle"] { center.leave(name) }
    wait(5m)
    center.come_back("Sean Doyle")
    wait(10m)
    center.set_zone(new_york)
    expect center.figures() == (15, 20, 2)
    expect center.whereabouts("Oak", "Sean Doyle") is :here(_)
    expect center.whereabouts("Oak", "Farid Rahimi") == :left(at(19, 20))
    expect center.whereabouts("Elm", "Ivan Petrov") == :left(at(18, 50))
  })
}

test "a departure under the other date can be struck out, but not moved before its arrival"
    with scenarios {
  after_utc_midnight(center => {
    center.arrive(["Farid Rahimi"])
    wait(15m)
    center.leave("Farid Rahimi")
    departure = center.entry_for("Farid Rahimi left")
    wait(15m)
    center.set_zone(new_york)
    expect center.figures() == (15, 20, 2)
    expect center.record_of("Farid Rahimi").evenings[..2].map(it => ("{it.date}", it.was_here))
      == [("2027-03-02", true), ("2027-03-01", true)]

    farid = center.learner["Farid Rahimi"]
    earlier = MovementFacts { learner_id: farid, direction: :left, time: at(19, 0) }
    expect center.tina.send(
      Server.corrections.correct_movement(departure, earlier, "A slip")
    ) fails e and e.message.starts_with("That would put Farid Rahimi back in the building.")

    _ = center.tina.send(Server.corrections.strike_out(departure, "A slip"))
    expect center.figures() == (16, 22, 2)
    expect center.whereabouts("Oak", "Farid Rahimi") == :here(at(18, 12))
  })
}

test "someone who only arrived under the other date has to be logged in again" with scenarios {
  after_utc_midnight(center => {
    center.arrive(["Ivan Petrov", "Wei Zhang"])
    wait(30m)
    center.set_zone(new_york)
    expect center.head_count() == 16
    expect center.whereabouts("Elm", "Ivan Petrov") == :left(at(18, 50))
    expect center.whereabouts("Oak", "Wei Zhang") == :not_arrived

    center.come_back("Ivan Petrov")
    center.arrive(["Wei Zhang"])
    expect center.figures() == (18, 24, 2)
  })
}

test "someone who went home under the other date has gone home from their session" with scenarios {
  play(() => {
    wait(14h + 50m)
    center = sample_center()
    _ = center.start_session("Dividing", ["Amina Yusuf", "Farid Rahimi"])
    wait(15m)
    center.arrive(["Farid Rahimi"])
    center.leave("Farid Rahimi")
    center.set_zone(new_york)
    expect center.in_room() == ["Amina Yusuf"]
    attendees = (center.tina.send(Server.side_room.current()) else never).attendees
    expect attendees.map(it => it.whereabouts) == [:in_room, :went_home]
  })
}

// The two ends are 26 hours apart, so tonight can move by two dates.
table Zone | title: Str {
  utc      | "UTC"
  west     | "America/New_York"
  far_west | "Etc/GMT+12"
  far_east | "Pacific/Kiritimati"
}

type Hours = Int where 0 <= it <= 12
type MoveCount = Int where 1 <= it <= 3

// Ann arrives under this zone, and may leave and come back. `struck` counts back through her moves.
data Round { zone: Zone, moves: MoveCount, struck: u8?, pause: Hours }

// One of Ann's movements that hasn't been struck out.
data Move { number: Int, evening: Date, is_arrival: Bool }

fn last_that_counts(moves: [Move]) -> Move? {
  moves.last_where(
    move => moves.any(
      it => it.is_arrival and it.evening == move.evening and it.number <= move.number
    )
  )
}

fn log_move(center: Center, edit moves: List<Move>, is_arrival: Bool) {
  ann = center.learner["Ann"]
  call = if is_arrival { Server.register.arrive(ann, true) } else { Server.register.leave(ann) }
  number = center.tina.send(call)
  evening = center.tina.send(Server.logbook.history(number)).line.evening
  moves.push(Move { number, evening, is_arrival })
  expect center.head_count() == Int(is_arrival)
}

test "whatever the time zone is changed to, someone who has left stays out until logged in" (
  rounds: [Round; 6],
) with scenarios {
  set_time_limit(10m)
  at_center(center => {
    var moves = List<Move>()
    for round in rounds {
      center.set_zone(round.zone.title)
      for turn in 0..round.moves { log_move(center, edit moves, turn != 1) }
      if round.struck is some(back) {
        struck = moves.remove(moves.size - 1 - Int(back) % moves.size)
        _ = center.tina.send(Server.corrections.strike_out(struck.number, "A slip"))
      }

      for zone in Zone.all {
        center.set_zone(zone.title)
        is_here = center.whereabouts("Elm", "Ann") is :here(_)
        expect center.head_count() == Int(is_here)
        if last_that_counts(moves)?.is_arrival != true { expect not is_here }
        if zone == round.zone and round.struck is none { expect is_here == (round.moves != 2) }
      }

      wait(1h * round.pause)
    }
  })
}
