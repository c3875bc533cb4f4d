// Correcting only a time never puts someone who has left back in the building.
import tasks
import test_tabs { css }
import time
import server/scenarios { wait }
import ./account { signed_in }
import ./corrections { MovementFacts }
import ./helpers { Center, at, at_center, at_sample_center }
import ./logbook
import ./register

fn facts_of(center: Center, number: Int) -> MovementFacts {
  :movement(logged) = center.tina.send(Server.logbook.history(number)).facts else never
  logged
}

fn retime(center: Center, number: Int, hour: Int, minute: Int) -> Int {
  facts = MovementFacts { ..facts_of(center, number), time: at(hour, minute) }
  center.tina.send(Server.corrections.correct_movement(number, facts, "Wrong time"))
}

fn refusal(name: Str) -> Text {
  "That would put {name} back in the building. Check the other time, or press Back in if they're really here."
}

// Olena is logged in at 19:05 and out at 19:10, and then it's 19:20. Returns both entries' numbers.
fn olena_visits(center: Center) -> (Int, Int) {
  olena = center.learner["Olena Bondar"]
  wait(5m)
  arrival = center.tina.send(Server.register.arrive(olena))
  wait(5m)
  departure = center.tina.send(Server.register.leave(olena))
  wait(10m)
  (arrival, departure)
}

test "a time that would put someone back on the board is refused" with scenarios, test_tabs {
  at_sample_center(center => {
    (arrival, departure) = olena_visits(center)
    tab = center.tina.open_tab("/log/{departure}")
    tab.type("Time", "19:00")
    tab.type("Reason for the change", "Wrong time")
    tab.click("Save the correction")
    expect center.head_count() == 16 and tab.is_visible(refusal("Olena Bondar"))
    expect retime(center, arrival, 19, 15) fails e and e.message == refusal("Olena Bondar")
    expect center.head_count() == 16
    expect center.tina.send(Server.logbook.page()).lines[0].number == departure

    for number in [arrival, departure] {
      _ = retime(center, number, 19, 0)
      expect center.head_count() == 16
    }

    seven = at(19, 0)
    expect center.record_of("Olena Bondar").evenings[0].notes == [:arrived(seven), :left(seven)]
  })
}

table Night        | zone: Str         | start: Str {
  ordinary         | "America/Chicago" | "2027-03-02T01:50:00-06:00"
  hour_repeated    | "America/Chicago" | "2027-11-07T01:50:00-05:00"
  hour_skipped     | "America/Chicago" | "2027-03-14T01:50:00-06:00"
  midnight_skipped | "America/Havana"  | "2027-03-14T01:00:00-04:00"
}

fn on_night(night: Night, scene: fn(Center)) {
  at_center(center => {
    center.set_zone(night.zone)
    wait((time.parse(night.start) else never) - Clock.now())
    scene(Center { ..center, admin: signed_in("admin"), tina: signed_in("tina") })
  })
}

test "in an hour that the clocks repeat, the first reading is taken and refused" with scenarios {
  on_night(:hour_repeated, center => {
    center.arrive(["Ann"])
    wait(30m)
    center.leave("Ann")
    expect [1, 2].map(it => "{facts_of(center, it).time}") == ["01:50:00", "01:20:00"]
    expect retime(center, 2, 1, 15) fails e and e.message == refusal("Ann")
    expect center.head_count() == 0
  })
}

test "every other correction may still put someone back in the building" with scenarios {
  at_sample_center(center => {
    (arrival, departure) = olena_visits(center)
    (arrived, left) = (facts_of(center, arrival), facts_of(center, departure))
    call = match each("struck out", "put back", "who", "what") {
      "struck out" => Server.corrections.strike_out(departure, "A slip")
      "put back" => {
        struck = center.tina.send(Server.corrections.strike_out(arrival, "A slip"))
        later = MovementFacts { ..arrived, time: arrived.time.plus(10m) }
        Server.corrections.correct_movement(struck, later, "She came later")
      }
      "who" => {
        ivans = MovementFacts { ..arrived, learner_id: center.learner["Ivan Petrov"] }
        Server.corrections.correct_movement(arrival, ivans, "Ivan came back")
      }
      else => {
        flipped = MovementFacts { ..left, direction: :arrived, time: left.time.plus(1m) }
        Server.corrections.correct_movement(departure, flipped, "Wrong button")
      }
    }

    _ = center.tina.send(call)
    expect center.head_count() == 17
  })
}

table Pause | length: Duration {
  instant   | 0s
  seconds   | 20s
  minutes   | 10m
  half_hour | 30m
}

// This counts back from the last movement.
type Position = Int where 0 <= it <= 3

// In tens of minutes since midnight, so that times often meet.
type Tens = Int where 0 <= it <= 20

test "no time that's given to a movement puts someone who has left on the board" (
  night: Night,
  pauses: [Pause; 4],
  times: [(Position, Tens); 6],
) with scenarios {
  set_time_limit(5m)
  on_night(night, center => {
    ann = center.learner["Ann"]
    var numbers = List<Int>()
    for turn, pause in pauses {
      call = if turn % 2 == 0 {
        Server.register.arrive(ann, true)
      } else {
        Server.register.leave(ann)
      }

      numbers.insert(0, center.tina.send(call))
      wait(pause.length)
    }

    wait(3h)
    for (position, tens) in times {
      numbers[position] = retime(center, numbers[position], tens / 6, tens % 6 * 10) catch e {
        expect [refusal("Ann"), "That's what the entry already says."].has(e.message)
        continue
      }

      expect center.head_count() == 0
    }

    expect center.tina.send(Server.logbook.page()).lines[0].number == numbers.max()
  })
}

test "of two corrections at once that would cross, the second is refused" with scenarios {
  at_center(center => {
    center.arrive(["Ann"])
    wait(10m)
    center.leave("Ann")

    // Her arrival at 9:00 is put six minutes on, and her departure at 9:10 six minutes back.
    corrected = [(1, 6m), (2, -6m)].map(((number, shift)) => {
      logged = facts_of(center, number)
      MovementFacts { ..logged, time: logged.time.plus(shift) }
    })

    simulate(only: [], () => {
      tutors = [copy center.tina, copy center.admin]
      replies = tasks.map_index(2, i => {
        tutors[i].post_call(Server.corrections.correct_movement(i + 1, corrected[i], "Wrong time"))
      })

      expect replies.count(it => it.status() == 200) == 1
      expect replies.count(it => it.contains(refusal("Ann"))) == 1
      expect center.head_count() == 0
    })
  })
}
