import tasks
import server/scenarios { wait }
import ./attendance { Note }
import ./board
import ./helpers { Center, at, at_center, monday }
import ./logbook
import ./people { invited }

// Returns the board's groups, as in "Money: Ann Bo".
pub fn groups(center: Center) -> List<Text> {
  center.admin.send(Server.board.tonight()).suggestions.map(group => {
    "{group.title}: {group.shares.flat_map(share => share.names).join(" ")}"
  })
}

fn facts(center: Center, class: Str?, topic: Str, names: [Text]) -> TeachingFacts {
  TeachingFacts {
    evening: monday,
    topic_id: center.topic[topic],
    class_id: class.map(it => center.class[it]),
    learner_ids: names.map(it => center.learner[it]),
  }
}

test "striking out a lesson takes away its gaps, and putting it back restores them" with scenarios {
  at_center(center => {
    center.arrive(["Ann", "Bo"])
    lesson = center.teach("Elm", "Money", ["Ann"])
    struck = center.tina.send(Server.corrections.strike_out(lesson, "Wrong class"))
    expect groups(center).is_empty()
    expect center.tina.send(Server.corrections.strike_out(struck, "Again")) fails e
      and e.message == "That has already been struck out."

    as_logged = facts(center, "Elm", "Money", ["Ann"])
    _ = center.tina.send(Server.corrections.correct_teaching(struck, as_logged, "It was right"))
    expect groups(center) == ["Money: Bo"]
  })
}

test "someone whom two tutors saw arrive is here until both entries are struck out" with scenarios {
  at_center(center => {
    center.arrive(["Ann", "Ann"])
    for (number, present) in [(1, 1), (2, 0)] {
      _ = center.tina.send(Server.corrections.strike_out(number, "A slip"))
      expect center.admin.send(Server.board.tonight()).present == present
    }
  })
}

test "of two people who correct one entry at once, the second is told" with scenarios {
  at_center(center => {
    lesson = center.teach("Elm", "Money", ["Ann"])
    simulate(only: [], () => {
      (staff, topics) = ([copy center.tina, copy center.admin], ["Time", "Division"])
      replies = tasks.map_index(2, i => {
        staff[i].post_call(
          Server.corrections.correct_teaching(
            lesson,
            facts(center, "Elm", topics[i], ["Ann"]),
            "Wrong topic",
          )
        )
      })

      expect replies.count(it => it.status() == 200) == 1
      expect replies.count(it => it.contains("Someone has already corrected that, in entry 2."))
        == 1
      expect center.tina.send(Server.logbook.page()).lines.size == 2
    })
  })
}

test "a volunteer corrects only their own catch-ups, and can't make one a lesson" with scenarios {
  at_center(center => {
    (val, _) = invited("val", :volunteer)
    tinas = center.catch_up("Money", ["Bo"])
    own = val.send(Server.teaching.log_catch_up(center.topic["Money"], [center.learner["Ann"]]))
    (as_lesson, on_time) =
      (facts(center, "Elm", "Money", ["Ann"]), facts(center, none, "Time", ["Ann"]))

    expect val.send(Server.corrections.strike_out(tinas, "No")) fails e
      and e.message == "A volunteer can correct only their own catch-ups. Ask a tutor."
    expect val.send(Server.corrections.correct_teaching(tinas, on_time, "No")) fails e
      and e.kind is :forbidden
    expect val.send(Server.corrections.correct_teaching(own, as_lesson, "No")) fails e
      and e.kind is :forbidden
    expect val.send(Server.corrections.correct_teaching(own, on_time, "Wrong topic")) == 3
  })
}

test "a correction that changes nothing, or can't be true, is refused" with scenarios {
  at_center(center => {
    center.arrive(["Ann"])
    lesson = center.teach("Elm", "Money", ["Ann"])
    wait(10m)
    arrival = MovementFacts {
      learner_id: center.learner["Ann"],
      direction: :arrived,
      time: at(9, 0),
    }

    later = MovementFacts { ..arrival, time: at(9, 11) }
    taught = facts(center, "Elm", "Money", ["Ann"])
    tomorrow = TeachingFacts { ..taught, evening: taught.evening.with_day(2) }
    (call, reason) = each(
      (Server.corrections.correct_movement(1, arrival, "?"), "That's what the entry already says."),
      (Server.corrections.correct_movement(1, later, "?"), "That time hasn't come yet."),
      (
        Server.corrections.correct_movement(lesson, arrival, "?"),
        "That isn't an arrival or a departure.",
      ),
      (Server.corrections.correct_teaching(1, taught, "?"), "That isn't a lesson or a catch-up."),
      (Server.corrections.correct_teaching(lesson, tomorrow, "?"), "That evening hasn't come yet."),
      (Server.corrections.strike_out(99, "?"), "There's no such entry."),
    )

    expect center.tina.send(call) fails e and e.message == reason
  })
}

test "a movement that's corrected to the minute of another keeps its side of it" with scenarios {
  at_center(center => {
    wait(10m + 20s)
    center.arrive(["Ann"])
    wait(10m + 20s)
    center.leave("Ann")

    // Ann arrived at 9:10:20 and left at 9:20:40. In truth she only put her head round the door.
    (number, direction, minute) = each((1, Direction.arrived, 20), (2, Direction.left, 10))
    moved = MovementFacts { learner_id: center.learner["Ann"], direction, time: at(9, minute) }
    _ = center.tina.send(Server.corrections.correct_movement(number, moved, "Wrong time"))
    expect center.admin.send(Server.board.tonight()).present == 0
  })
}

test "retiming an arrival from before the time zone was put right leaves it on its own night"
    with scenarios {
  at_center(center => {
    wait(16h)
    center.arrive(["Ann"])  // It's 7 on Monday evening in Chicago, but Tuesday in UTC.
    center.set_zone("America/Chicago")
    wait(each(24h, 1m))
    earlier = at(18, 30)
    moved = MovementFacts { learner_id: center.learner["Ann"], direction: :arrived, time: earlier }
    _ = center.tina.send(Server.corrections.correct_movement(1, moved, "She was early"))
    expect center.admin.send(Server.board.tonight()).present == 0
  })
}

type Hour = Int where 0 <= it <= 23

// These run from 11 hours ahead of UTC to 12 behind.
fn zone_named(hour: Hour) -> Text {
  if hour < 11 { "Etc/GMT-{11 - hour}" } else { "Etc/GMT+{hour - 11}" }
}

test "after any change of zone, retiming a movement puts it where its time says" (
  zone: Hour,
  hours_in: Hour,
  chosen_hour: Hour,
  is_next_day: Bool,
) with scenarios {
  set_time_limit(5m)
  at_center(center => {
    wait(1h * hours_in + 30m)
    center.arrive(["Ann"])
    center.leave("Ann")
    center.set_zone(zone_named(zone))
    if is_next_day { wait(24h) }

    left_at = center.tina.send(Server.logbook.history(2)).line.time else never
    chosen = at(chosen_hour, 0)
    moved = MovementFacts { learner_id: center.learner["Ann"], direction: :arrived, time: chosen }
    call = Server.corrections.correct_movement(1, moved, "Wrong time")
    if chosen > left_at and not is_next_day {
      expect center.tina.send(call) fails e and e.message == "That time hasn't come yet."
      return
    }

    _ = center.tina.send(call)
    in_and_out: List<Note> = [:arrived(chosen), :left(left_at)]
    evening = copy center.record_of("Ann").evenings[0]
    expect evening.notes == if chosen < left_at { in_and_out } else { [:arrived(chosen)] }
    expect evening.taken_back.has(:left(left_at)) == (chosen > left_at)
    expect center.admin.send(Server.board.tonight()).present == 0
  })
}

test "listing the same people in another order isn't a correction" with scenarios {
  at_center(center => {
    lesson = center.teach("Elm", "Money", ["Ann", "Bo"])
    same = facts(center, "Elm", "Money", ["Bo", "Ann"])
    expect center.tina.send(Server.corrections.correct_teaching(lesson, same, "?")) fails e
      and e.message == "That's what the entry already says."
  })
}

test "a correction of who was taught is saved just if the people differ" with scenarios {
  at_center(center => {
    lists: List<List<Text>> = [
      ["Ann"],
      ["Ann", "Bo"],
      ["Bo", "Ann"],
      ["Cy", "Ann"],
      ["Bo", "Cy", "Ann"],
      ["Cy", "Ann", "Bo"],
    ]
    for logged in lists {
      for corrected in lists {
        number = center.catch_up("Money", logged)
        call =
          Server.corrections.correct_teaching(number, facts(center, none, "Money", corrected), "?")
        is_change = (logged + corrected).any(it => logged.has(it) != corrected.has(it))
        expect center.tina.post_call(call).status() == if is_change { 200 } else { 400 }
      }
    }
  })
}
