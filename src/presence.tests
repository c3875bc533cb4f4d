import time
import ./entries { entry, moved, new_year }
import ./gaps { learner }

test "it's the time of a movement that matters, and not when it was logged" {
  evening = [entry(1, moved(1, :left, minute: 50)), entry(2, moved(1, :arrived, minute: 5))]
  expect not is_here(movements(without_strays(evening)), LearnerId(1))
}

test "a departure counts after an arrival, and at the same instant if it was logged later" {
  (arrived, left) = (moved(1, :arrived, minute: 5), moved(1, :left, minute: 5))
  expect movements(without_strays([entry(1, arrived), entry(2, left)])).size == 2
  expect movements(without_strays([entry(1, left), entry(2, arrived)])).map(it => it.direction)
    == [:arrived]
}

test "an arrival on another evening, or someone else's, doesn't make a departure count" {
  yesterday = new_year - 24h
  last_night = Entry {
    ..entry(1, moved(1, :arrived, minute: -24 * 60)),
    evening: time.date(yesterday),
  }

  arrival = each(last_night, entry(1, moved(2, :arrived)))
  expect without_strays([arrival, entry(2, moved(1, :left, minute: 5))]) == [arrival]
}

test "an arrival that's logged twice appears once, and one departure ends it" {
  evening = movements([
    entry(1, moved(1, :arrived, minute: 5)),
    entry(2, moved(1, :arrived, minute: 6)),
    entry(3, moved(1, :left, minute: 50)),
  ])

  expect comings_and_goings(evening, LearnerId(1)) == [evening[0], evening[2]]
  expect is_here(evening[..2], LearnerId(1)) and not is_here(evening, LearnerId(1))
}

test "the register and the board agree on who is here" (
  steps: List<(Bool, entries.Direction, u8)>,
) {
  evening = steps.map(((is_ann, direction, minute)) => Movement {
    learner_id: LearnerId(if is_ann { 1 } else { 2 }),
    direction,
    at: new_year + 1m * (minute % 4),  // Few times, so that there are ties.
  })

  on_register = comings_and_goings(evening, LearnerId(1)).last()?.direction == :arrived
  expect is_here(evening, LearnerId(1)) == on_register
}

test "someone who is withdrawn during the evening is no longer counted" {
  evening = movements([entry(1, moved(1, :arrived)), entry(2, moved(2, :arrived))])
  expect present([learner(1, none), learner(2, 1)], evening) == [learner(2, 1)]
}
