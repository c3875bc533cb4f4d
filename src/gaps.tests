import ./course { topic }
import ./entries { entry, taught }

pub fn learner(id: Int, class: Int?) -> Learner {
  Learner { id: LearnerId(id), name: "Someone", class_id: class.map(it => ClassId(it)) }
}

const four_topics = [topic(1), topic(2), topic(3, [1]), topic(4, [2])]

fn statuses(log: [Entry], who: Learner, plans: Map<ClassId, TopicId> = Map()) -> List<Status> {
  progress = Progress(four_topics, plans, log)
  four_topics.map(it => progress.status(who, it.id))
}

// Class 1 has covered the first two topics, with only learner 1 in the room.
const two_lessons: List<Entry> = [entry(1, taught(1, 1, [1])), entry(2, taught(2, 1, [1]))]

test "gaps follow the learner's own class, and someone who has withdrawn has none" {
  expect statuses(two_lessons, learner(1, 1)) == [:received, :received, :to_come, :to_come]
  expect statuses(two_lessons, learner(2, 1)) == [:urgent_gap, :gap, :to_come, :to_come]
  expect statuses(two_lessons, learner(2, each(some(2), none))).all(it => it is :to_come)
}

test "a catch-up closes a gap, and so does sitting in on another class" {
  log = two_lessons + [entry(3, taught(1, each(none, some(2)), [2]))]
  expect statuses(log, learner(2, 1))[0] == :received
}

test "a catch-up opens no gaps for the classmates who weren't in it" {
  expect statuses([entry(1, taught(1, none, [1]))], learner(2, 1))[0] == :to_come
}

test "a tutor's choice of next lesson decides what's urgent, until it has been taught" {
  plans = Map.of([4], it => (ClassId(1), TopicId(it)))
  expect statuses(two_lessons, learner(2, 1), plans) == [:gap, :urgent_gap, :to_come, :to_come]
  later = two_lessons + [entry(3, taught(4, 1, [1]))]
  expect statuses(later, learner(2, 1), plans) == [:urgent_gap, :gap, :to_come, :gap]
}
