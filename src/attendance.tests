// What a record says of a learner who joins, moves, withdraws or comes back.
import calls { Seen }
import test_tabs { css }
import server/scenarios { kill, start, wait }
import ./account { signed_in }
import ./classes
import ./corrections { TeachingFacts }
import ./course { Title, topic }
import ./entries { entry, taught }
import ./helpers { Center, invite_learner, monday, sample_center }
import ./learners { LearnerDetails }
import ./main { play }
import ./roll { ClassId, LearnerId }
import ./teaching

const tuesday = Date { ..monday, day: 2 }
const wednesday = Date { ..monday, day: 3 }
const thursday = Date { ..monday, day: 4 }

fn away(date: Date, title: Str) -> Evening {
  Evening { date, was_here: false, notes: [:missed(title)], taken_back: [] }
}

fn gaps_of(center: Center, name: Str) -> List<Text> {
  center.record_of(name).topics.filter(it => it.status is :gap | :urgent_gap).map(it => it.title)
}

test "a learner who is moved and then withdrawn keeps their evenings" with scenarios, test_tabs {
  play(() => {
    center = sample_center()
    before = center.record_of("Amina Yusuf").evenings
    expect before.size == 7
    expect before.filter(it => not it.was_here).map(it => it.notes)
      == [[:missed("Time and timetables")], [:missed("Dividing")]]

    center.move("Amina Yusuf", "Oak")
    expect center.record_of("Amina Yusuf").evenings == before
    expect gaps_of(center, "Amina Yusuf") == [
      "Dividing",
      "Time and timetables",
      "Fractions",
      "Decimals",
      "Money and budgets",
      "Measuring",
    ]

    center.move("Amina Yusuf", none)
    expect center.record_of("Amina Yusuf").evenings == before
    expect gaps_of(center, "Amina Yusuf").is_empty()

    amina = invite_learner(center.admin, center.learner["Amina Yusuf"], "Amina")
    expect amina.send(Server.account.my_record()) == center.record_of("Amina Yusuf")
    tab = amina.open_tab("/")
    expect tab.texts(css(".evenings .badge"))
      == ["Came", "Came", "Away", "Away", "Came", "Came", "Came"]
    expect tab.texts(css(".evenings small")).filter(it => it.starts_with("Missed"))
      == ["Missed Time and timetables", "Missed Dividing"]
    expect tab.is_visible("All caught up.")
  })
}

test "a new learner has their class's gaps, but wasn't away before tonight" with scenarios {
  play(() => {
    var center = sample_center()
    center.add_learner("Ann", "Ash")
    expect center.record_of("Ann").evenings == []
    expect gaps_of(center, "Ann") == center.topic.keys()[..6]

    _ = center.teach("Ash", "Fractions", ["Hung Tran"])
    expect center.record_of("Ann").evenings == [away(monday, "Fractions")]
  })
}

// On Monday, Ann is added to Red. Bo is in Blue, and sits in on every lesson.
fn red_and_blue() -> Center {
  admin = signed_in("admin")
  var center = Center { admin, tina: admin }
  titles: List<Title> = ["A", "B", "C", "D"]
  for title in titles { center.add_topic(title, []) }
  center.add_class("Red", "Room 1", ["Ann"])
  center.add_class("Blue", "Room 2", ["Bo"])
  center
}

fn teach_both(center: Center, red: Str, blue: Str) {
  _ = center.teach("Red", red, ["Bo"])
  _ = center.teach("Blue", blue, ["Bo"])
}

test "a move counts for the whole of its evening, and outlasts a restart" with scenarios {
  play(() => {
    center = red_and_blue()
    teach_both(center, "A", "B")
    wait(24h)
    teach_both(center, "B", "C")
    center.move("Ann", "Blue")
    shown = center.record_of("Ann")
    expect shown.evenings == [away(tuesday, "C"), away(monday, "A")]
    expect gaps_of(center, "Ann") == ["B", "C"]

    kill()
    start([])
    expect center.record_of("Ann") == shown
  })
}

test "a learner misses nothing while they're withdrawn, but comes back to the gaps" with scenarios {
  play(() => {
    center = red_and_blue()
    _ = center.teach("Red", "A", ["Bo"])
    wait(24h)
    _ = center.teach("Red", "B", ["Bo"])
    center.move("Ann", none)
    wait(24h)
    _ = center.teach("Red", "C", ["Bo"])
    wait(24h)
    _ = center.teach("Red", "D", ["Bo"])
    center.move("Ann", "Red")
    expect center.record_of("Ann").evenings == [away(thursday, "D"), away(monday, "A")]
    expect gaps_of(center, "Ann") == ["A", "B", "C", "D"]
  })
}

test "a lesson that's logged late or corrected goes by the evening it was taught" with scenarios {
  play(() => {
    center = red_and_blue()
    wait(48h)
    center.move("Ann", "Blue")
    wait(24h)
    (red, blue) = (center.class["Red"], center.class["Blue"])
    (a, b) = (center.topic["A"], center.topic["B"])
    (ann, bo) = (center.learner["Ann"], center.learner["Bo"])
    red_lesson = center.tina.send(Server.teaching.log_lesson(red, a, [bo], monday))
    blue_lesson = center.tina.send(Server.teaching.log_lesson(blue, b, [bo], monday))
    expect center.record_of("Ann").evenings == [away(monday, "A")]

    later = TeachingFacts { evening: wednesday, topic_id: a, class_id: red, learner_ids: [bo] }
    _ = center.tina.send(Server.corrections.correct_teaching(red_lesson, later, "Wrong day"))
    expect center.record_of("Ann").evenings == []

    both = TeachingFacts { evening: monday, topic_id: b, class_id: blue, learner_ids: [ann, bo] }
    _ = center.tina.send(Server.corrections.correct_teaching(blue_lesson, both, "Ann sat in"))
    expect center.record_of("Ann").evenings
      == [Evening { date: monday, was_here: true, notes: [:lesson("B")], taken_back: [] }]
  })
}

test "of several changes in one evening, the last stands" with scenarios {
  play(() => {
    center = red_and_blue()
    wait(24h)
    teach_both(center, "A", "B")
    center.move("Ann", "Blue")
    center.move("Ann", "Red")
    expect center.record_of("Ann").evenings == [away(tuesday, "A")]
  })
}

test "a class that a learner has left can be removed" with scenarios {
  play(() => {
    center = red_and_blue()
    wait(24h)
    center.move("Ann", "Blue")
    listed = center.admin.send(Server.classes.list())
    red = listed.first_where(it => it.details.name == "Red") else never
    center.admin.send(Server.classes.remove(Seen.of(red)))
    expect center.record_of("Ann").class == "Blue, Room 2"
    expect center.record_of("Ann").evenings == []
  })
}

test "a learner who was saved without past stays has always been in their class" {
  var ann = Learner { id: LearnerId(1), name: "Ann", class_id: ClassId(1) }
  log = [entry(1, taught(1, 1, [2])), entry(2, taught(2, 2, [2]))]
  (subjects, clock) = ([topic(1), topic(2)], CenterClock("UTC"))
  shown = evenings(ann, log, subjects, clock)
  expect shown == [away(log[0].evening, subjects[0].title)]

  ann.move_to(each(some(ClassId(2)), none), monday)
  expect evenings(ann, log, subjects, clock) == shown
}

test "an entry that names a learner shows even if they were in no class" with scenarios {
  play(() => {
    center = red_and_blue()
    center.move("Ann", none)
    number = center.teach("Red", "A", ["Ann"])
    expect center.record_of("Ann").evenings
      == [Evening { date: monday, was_here: true, notes: [:lesson("A")], taken_back: [] }]

    _ = center.tina.send(Server.corrections.strike_out(number, "That was Bo"))
    expect center.record_of("Ann").evenings
      == [Evening { date: monday, was_here: false, notes: [], taken_back: [:lesson("A")] }]
  })
}

test "the last move stands, though a new time zone has put the date back" with scenarios {
  play(() => {
    center = red_and_blue()
    teach_both(center, "A", "B")
    wait(16h)  // It's 7 on Monday evening in Chicago, but Tuesday in UTC.
    center.move("Ann", none)
    center.set_zone("America/Chicago")

    // A new name isn't a move, so the withdrawal keeps its date.
    center.change_learner("Ann", LearnerDetails { name: "Annie", class_id: none })
    expect center.record_of("Ann").evenings == [away(monday, "A")]

    center.move("Ann", "Blue")
    wait(24h)
    teach_both(center, "C", "D")
    expect center.record_of("Ann").evenings == [away(tuesday, "D"), away(monday, "B")]
  })
}

test "a slip that's struck out doesn't leave someone who was in no class Away"
    with scenarios, test_tabs {
  play(() => {
    center = red_and_blue()
    center.move("Ann", none)
    number = center.teach("Red", "A", ["Ann"])
    _ = center.tina.send(Server.corrections.strike_out(number, "That was Bo"))
    tab = center.sign_in("Ann").open_tab("/")
    expect tab.texts(css(".evenings li")) == ["Monday, March 1, 2027 Lesson on A (corrected)"]
  })
}

test "a new learner isn't told that they missed a lesson from before they joined"
    with scenarios, test_tabs {
  play(() => {
    var center = red_and_blue()
    _ = center.teach("Red", "A", ["Ann"])
    wait(24h)
    center.add_learner("Cy", "Red")
    tab = center.sign_in("Cy").open_tab("/")
    expect tab.texts(css(".to-catch-up strong")) == ["A"]
    expect not tab.screen().contains("Missed")
  })
}
