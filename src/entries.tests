pub const new_year = time.parse("2027-01-01T00:00:00Z") else never

pub fn moved(learner: Int, direction: Direction, minute: Int = 0) -> Event {
  :movement(Movement { learner_id: LearnerId(learner), direction, at: new_year + 1m * minute })
}

pub fn taught(topic: Int, class: Int?, learners: List<Int>) -> Event {
  :teaching(Teaching {
    topic_id: TopicId(topic),
    class_id: class.map(it => ClassId(it)),
    learner_ids: learners.map(it => LearnerId(it)),
  })
}

// Returns an entry that Ann logged at the start of 2027.
pub fn entry(
  number: Int,
  event: Event,
  replaces: Int? = none,
  is_strike_out: Bool = false,
) -> Entry {
  Entry {
    number,
    evening: time.date(new_year),
    event,
    author_id: "ann",
    logged_at: new_year,
    correction: replaces.map(it => Correction { replaces: it, reason: "A slip", is_strike_out }),
  }
}

test "only the last of a chain of corrections counts, and a strike-out never does" {
  log = [
    entry(1, moved(1, :arrived)),
    entry(2, moved(2, :arrived)),
    entry(3, moved(3, :arrived), replaces: 1),
    entry(4, moved(3, :arrived), replaces: 3, is_strike_out: true),
    entry(5, moved(3, :arrived), replaces: 4),
  ]

  expect standing(log[..3]).map(it => it.number) == [2, 3]
  expect standing(log[..4]).map(it => it.number) == [2]
  expect standing(log).map(it => it.number) == [2, 5]
}
