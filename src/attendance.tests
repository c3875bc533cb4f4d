// What a record says of a learner who joins, moves, withdraws or comes back.
import test_tabs { css }
import server/scenarios
import ./account { signed_in }
import ./classes
import ./helpers { Center, invite_learner }
import ./learners
import ./main { play }
import ./sample
import ./topics

const monday = Date { year: 2027, month: 3, day: 1 }

fn away(date: Date, title: Str) -> Evening {
  Evening { date, was_here: false, notes: [:missed(title)], taken_back: [] }
}

fn sample_center() -> Center {
  admin = signed_in("admin")
  admin.send(Server.sample.load(true))
  Center {
    admin,
    tina: admin,
    topic: Map.of(admin.send(Server.topics.list()), it => (Text(it.details.title), it.id)),
    class: Map.of(admin.send(Server.classes.list()), it => (Text(it.details.name), it.id)),
    learner: Map.of(admin.send(Server.learners.list()), it => (Text(it.details.name), it.id)),
  }
}

fn gaps_of(center: Center, name: Str) -> List<Text> {
  center.record_of(name).topics.filter(it => it.status is :gap | :urgent_gap).map(it => it.title)
}

test "a learner who is moved and then withdrawn keeps their evenings" with scenarios, test_tabs {
  play(() => {
    center = sample_center()
    before = center.record_of("Amina Yusuf").evenings
    expect before.size == 7
    expect before.filter(it => not it.was_here).map(it => it.notes)
      == [[:missed("Time and timetables")], [:missed("Dividing")]]

    center.move("Amina Yusuf", "Oak")
    expect center.record_of("Amina Yusuf").evenings == before
    expect gaps_of(center, "Amina Yusuf") == [
      "Dividing",
      "Time and timetables",
      "Fractions",
      "Decimals",
      "Money and budgets",
      "Measuring",
    ]

    center.move("Amina Yusuf", none)
    expect center.record_of("Amina Yusuf").evenings == before
    expect gaps_of(center, "Amina Yusuf").is_empty()

    amina = invite_learner(center.admin, center.learner["Amina Yusuf"], "Amina")
    expect amina.send(Server.account.my_record()) == center.record_of("Amina Yusuf")
    tab = amina.open_tab("/")
    expect tab.texts(css(".evenings .badge"))
      == ["Came", "Came", "Away", "Away", "Came", "Came", "Came"]
    expect tab.texts(css(".evenings small")).filter(it => it.starts_with("Missed"))
      == ["Missed Time and timetables", "Missed Dividing"]
    expect tab.is_visible("All caught up.")
  })
}

test "a new learner has their class's gaps, but wasn't away before tonight" with scenarios {
  play(() => {
    var center = sample_center()
    center.add_learner("Ann", "Ash")
    expect center.record_of("Ann").evenings == []
    expect gaps_of(center, "Ann") == center.topic.keys()[..6]

    _ = center.teach("Ash", "Fractions", ["Hung Tran"])
    expect center.record_of("Ann").evenings == [away(monday, "Fractions")]
  })
}
