import ./course { topic }
import ./entries { Entry, entry, taught }
import ./gaps { learner }

// Both classes have covered topics 1 to 3, with only learner 9 in the room. Class 1's next lesson
// is 4, which needs 3. Class 2 has covered that too, and its next is 5, which needs nothing.
fn ranked(here: [Learner], extra: [Entry] = []) -> List<(Int, Int)> {
  topics = [topic(1), topic(2), topic(3), topic(4, [3]), topic(5)]
  var log: List<Entry> = [entry(99, taught(4, 2, [3, 4, 9]))]
  for id in 1..=3 {
    for class in 1..=2 { log.push(entry(10 * id + class, taught(id, class, [9]))) }
  }

  groups = rank(Progress(topics, Map(), log + extra), here)
  groups.map(group => (Int(group.topic.id), Int(group.learners.size)))
}

test "an empty building has no groups" { expect ranked([]).is_empty() }

test "a larger group goes first, and a tie goes to the earlier topic" {
  here = [learner(3, 2), learner(4, 2)]
  expect ranked(here, [entry(1, taught(1, none, [3]))]) == [(2, 2), (3, 2), (1, 1)]
}

test "one person whose next lesson needs a topic puts it above larger groups" {
  here = [learner(1, 1), learner(3, 2), learner(4, 2)]
  expect ranked(here, [entry(1, taught(3, none, [3, 4]))]) == [(3, 1), (1, 3), (2, 3)]
}

test "the next lesson of someone who didn't miss a topic doesn't put it first" {
  here = [learner(1, 1), learner(3, 2), learner(4, 2)]
  expect ranked(here, [entry(1, taught(3, none, [1]))]) == [(1, 3), (2, 3), (3, 2)]
}
