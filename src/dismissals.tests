// Whom a dismissal logs out, and when it's refused.
import tasks
import server/scenarios { wait }
import ./helpers { ash_here, at, at_center, at_sample_center, elm_here, monday, oak_here }
import ./logbook
import ./people { invited }
import ./sessions

const nobody_left = "Each of those people has left, changed class or gone to the side room."

test "a dismissal logs an ordinary departure for each person, in the tutor's name" with scenarios {
  at_sample_center(center => {
    wait(30m)
    before = center.log_size()
    _ = center.dismiss("Oak", oak_here)
    expect center.logged_since(before) == oak_here.map(name => "{name} left")
    expect center.tina.send(Server.logbook.page()).lines[..6]
      .all(it => it.author == "tina" and it.time == at(19, 30) and it.may_correct)
    expect center.figures() == (10, 12, 2)
  })
}

test "it skips whoever isn't named, here, in the class and out of the side room" with scenarios {
  at_sample_center(center => {
    center.arrive(["Joanne Pike", "Olena Bondar"])
    center.leave("Carlos Mendes")
    center.move("Denise Carter", "Elm")
    center.move("Olena Bondar", none)
    _ = center.start_session("Place value", ["Hung Tran"])
    before = center.log_size()
    _ = center.dismiss("Ash", ash_here + ["Amina Yusuf", "Olena Bondar", "Priya Nair"])
    expect center.logged_since(before) == ["Amina Yusuf left", "Kofi Mensah left"]
    expect center.in_room() == ["Hung Tran"]

    names = each<List<Text>>([], ash_here, ["Olena Bondar"], oak_here)
    expect center.dismiss("Ash", names) fails e and e.message == nobody_left
    expect center.log_size() == before + 2
  })
}

test "a seat in last night's unfinished session keeps nobody from being dismissed" with scenarios {
  at_center(center => {
    center.start_evening()
    _ = center.start_session("Division", ["Bo"])
    wait(23h)
    center.arrive(["Bo"])
    expect center.dismiss("Elm", ["Bo"]) fails e
      and e.message == "That was for another evening, so nobody has been logged out."
    _ = center.dismiss("Elm", ["Bo"], evening: monday.plus_days(1) else never)
    expect center.logged_since(0) == ["Bo arrived", "Bo left"]
  })
}

test "of two tutors who dismiss a class at once, one is refused" with scenarios {
  at_sample_center(center => {
    (tom, _) = invited("tom", :tutor)
    before = center.log_size()
    simulate(only: [], () => {
      tutors = [copy center.tina, copy tom]
      dismissing = Server.dismissals.dismiss(center.class["Elm"], monday, center.ids(elm_here))
      replies = tasks.map_index(2, i => tutors[i].post_call(dismissing))
      expect replies.count(it => it.contains(nobody_left)) == 1
      expect center.logged_since(before) == elm_here.map(name => "{name} left")
    })
  })
}

test "someone who is taken to the side room just as their class is dismissed does only one"
    with scenarios {
  at_center(center => {
    center.start_evening()
    (ann, bo) = (center.learner["Ann"], center.learner["Bo"])
    simulate(only: [], () => {
      replies = tasks.map_index(2, i => if i == 0 {
        center.admin.post_call(Server.sessions.start(center.topic["Division"], [bo]))
      } else {
        center.tina.post_call(Server.dismissals.dismiss(center.class["Elm"], monday, [ann, bo]))
      })

      if replies[0].status() == 200 {
        expect center.logged_since(9) == ["Ann left"] and center.in_room() == ["Bo"]
      } else {
        expect center.logged_since(9) == ["Ann left", "Bo left"] and center.session() is none
      }
    })
  })
}

test "a dismissal is saved whole, and once, even if the server crashes or its disk fails"
    with scenarios {
  set_time_limit(5m)
  at_center(center => {
    center.start_evening()
    same_call = center.tina.with_header("idempotency-key", "the-dismissal")
    dismissing = Server.dismissals.dismiss(center.class["Elm"], monday, center.ids(["Ann", "Bo"]))
    _ = simulate(() => same_call.post_call(dismissing))
    is_dismissed = center.sheet("Elm").dismissal is not none
    expect center.logged_since(9) == if is_dismissed { ["Ann left", "Bo left"] } else { [] }
    _ = same_call.send(dismissing)
    expect center.logged_since(9) == ["Ann left", "Bo left"]
  })
}

test "a volunteer or a learner can't dismiss a class" with scenarios {
  at_center(center => {
    center.start_evening()
    dismissing = Server.dismissals.dismiss(center.class["Elm"], monday, center.ids(["Ann"]))
    for outsider in [invited("val", :volunteer).0, center.sign_in("Ann")] {
      expect outsider.send(dismissing) fails e and e.kind is :forbidden
    }

    expect center.log_size() == 9
  })
}
