// Undoing a dismissal.
import calls { Seen }
import tasks
import server/scenarios { wait }
import ./classes
import ./dismissals
import ./helpers { at, at_center, at_sample_center, elm_here, monday, oak_here }
import ./logbook
import ./people { invited }

const too_late = "That was another evening's dismissal, and can no longer be undone."

test "Undo strikes out each departure in the name of whoever pressed it, and only once"
    with scenarios {
  at_sample_center(center => {
    (tom, _) = invited("tom", :tutor)
    (rows, before) = (center.sheet("Oak").rows, center.log_size())
    id = center.dismiss("Oak", oak_here)
    wait(10m)
    tom.send(Server.dismissals.undo(center.class["Oak"], id))
    expect center.sheet("Oak").rows == rows and center.figures() == (16, 22, 2)

    lines = center.tina.send(Server.logbook.page()).lines
    expect lines[..6].map(it => it.replaces) == lines[6..12].map(it => some(it.number))
    expect lines[..6].all(it => {
      it.is_strike_out and it.author == "tom" and it.reason == "The dismissal was undone"
    })

    // Putting a departure back doesn't make the dismissal stand again.
    center.correct_to("Rosa Delgado left", "Rosa Delgado", :left, at(19, 0))
    expect center.undo("Oak", id) fails e and e.message == "That dismissal has already been undone."
    expect center.log_size() == before + 13 and center.head_count() == 15
  })
}

test "Undo leaves out someone who came back and was logged out again" with scenarios {
  at_sample_center(center => {
    wait(30m)
    id = center.dismiss("Elm", elm_here)
    wait(5m)
    center.come_back("Bilal Hussain")
    wait(5m)
    center.leave("Bilal Hussain")
    center.undo("Elm", id)
    expect center.figures() == (15, 21, 2)
    expect center.sheet("Elm").rows[0].whereabouts == :left(at(19, 40))
  })
}

test "Undo leaves the departures that have been corrected, even if that's all of them"
    with scenarios {
  at_center(center => {
    center.arrive(["Ann", "Bo", "Cy"])
    wait(30m)
    id = center.dismiss("Elm", ["Ann", "Bo", "Cy"])
    center.correct_to("Ann left", "Ann", :left, at(9, 20))
    center.strike_out("Bo left")
    is_all = each(false, true)
    if is_all { center.strike_out("Cy left") }

    before = center.log_size()
    center.undo("Elm", id)
    expect center.log_size() == before + Int(not is_all)
    expect center.sheet("Elm").rows.map(it => it.whereabouts)
      == [:left(at(9, 20)), :here(at(9, 0)), :here(at(9, 0))]
    expect center.sheet("Elm").dismissal?.is_undone == true
  })
}

test "Undo is for one class, and follows its people wherever they've moved" with scenarios {
  at_center(center => {
    center.start_evening()
    (elm, oak) = (center.dismiss("Elm", ["Ann", "Bo"]), center.dismiss("Oak", ["Di", "Ed"]))
    center.move("Ann", "Oak")
    center.move("Bo", none)
    expect center.undo("Elm", oak) fails e and e.kind is :invalid
    center.undo("Elm", elm)
    expect center.head_count() == 1 and center.sheet("Oak").rows[0].whereabouts is :here(_)
    center.move("Bo", "Elm")
    expect center.head_count() == 2 and center.sheet("Oak").dismissal?.is_undone == false
  })
}

test "a class that has been dismissed can still be removed" with scenarios {
  at_center(center => {
    center.arrive(["Di"])
    id = center.dismiss("Oak", ["Di"])
    for name in ["Di", "Ed"] { center.move(name, "Elm") }
    center.admin.send(Server.classes.remove(Seen.of(center.admin.send(Server.classes.list())[1])))
    expect center.undo("Oak", id) fails e and e.message == "That class has been removed."
  })
}

test "putting the time zone right doesn't offer tonight's Undo tomorrow" with scenarios {
  at_center(center => {
    wait(16h)  // It's 7 on Monday evening in Chicago, but Tuesday in UTC.
    center.arrive(["Ann"])
    id = center.dismiss("Elm", ["Ann"], evening: monday.plus_days(1) else never)
    center.set_zone("America/Chicago")
    wait(each(0h, 23h))
    expect center.sheet("Elm").dismissal is none
    expect center.undo("Elm", id) fails e and e.message == too_late
  })
}

test "of two tutors who undo at once, one is refused" with scenarios {
  at_center(center => {
    center.start_evening()
    undoing = Server.dismissals.undo(center.class["Elm"], center.dismiss("Elm", ["Ann", "Bo"]))
    simulate(only: [], () => {
      tutors = [copy center.tina, copy center.admin]
      replies = tasks.map_index(2, i => tutors[i].post_call(undoing))
      expect replies.count(it => it.contains("That dismissal has already been undone.")) == 1
      expect center.log_size() == 13 and center.head_count() == 4
    })
  })
}

test "an Undo is saved whole, and once, even if the server crashes or its disk fails"
    with scenarios {
  set_time_limit(5m)
  at_center(center => {
    center.start_evening()
    same_call = center.tina.with_header("idempotency-key", "the-undo")
    undoing = Server.dismissals.undo(center.class["Elm"], center.dismiss("Elm", ["Ann", "Bo"]))
    _ = simulate(() => same_call.post_call(undoing))
    is_undone = center.sheet("Elm").dismissal?.is_undone else never
    expect center.head_count() == if is_undone { 4 } else { 2 }
    same_call.send(undoing)
    expect center.log_size() == 13 and center.head_count() == 4
  })
}

test "a volunteer or a learner can't undo a dismissal" with scenarios {
  at_center(center => {
    center.start_evening()
    undoing = Server.dismissals.undo(center.class["Elm"], center.dismiss("Elm", ["Ann"]))
    for outsider in [invited("val", :volunteer).0, center.sign_in("Ann")] {
      expect outsider.send(undoing) fails e and e.kind is :forbidden
    }

    expect center.head_count() == 3
  })
}
