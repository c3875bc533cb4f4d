// Decides which catch-up session would help the most people in the building.
import ./course { Topic }
import ./entries { Movement }
import ./gaps { Progress }
import ./presence
import ./roll { Learner, LearnerId }

// The people here who missed one topic, from any class. `position` is the topic's in the course,
// and it's urgent if the next lesson of one of them depends on it.
pub data Group { topic: Topic, position: Size, learners: List<Learner>, is_urgent: Bool }

spec fn is_counted(learner: Learner, evening: [Movement]) -> Bool {
  learner.class_id is not none and presence.last_arrived(evening, learner.id)
}

// Returns the learners who are in the building, each of them once.
pub fn present(learners: [Learner], evening: [Movement]) -> List<Learner> {
  // However many arrivals are logged, they never add up to more people than there are.
  claim result.size <= learners.size
  claim if learners.all_distinct(it => it.id) { result.all_distinct(it => it.id) }

  // Everyone who is here is counted, unless they've withdrawn, and nobody else is.
  claim result == learners.filter(it => is_counted(it, evening))
  claim every learner in result { presence.is_here(evening, learner.id) }

  learners.filter(learner => learner.class_id is not none and presence.is_here(evening, learner.id))
}

// However many tutors have logged an arrival, and in whatever order, it counts exactly one person.
pub proof fn an_arrival_counts_one_person(
  learners: [Learner],
  evening: [Movement],
  learner: Learner,
  at: Moment,
) {
  require learners.all_distinct(it => it.id), learners.has(learner), learner.class_id is not none
  require evening.has(Movement { learner_id: learner.id, direction: :arrived, at })
  require every it in evening {
    it.learner_id != learner.id or it.direction == :arrived or it.at < at
  }

  claim present(learners, evening).count(it => it.id == learner.id) == 1
}

// Logging the arrival of someone who is already here changes nothing, whatever time it's given.
pub proof fn a_second_arrival_changes_nothing(
  learners: [Learner],
  before: [Movement],
  again: Movement,
  after: [Movement],
) {
  require again.direction == :arrived, presence.is_here(before, again.learner_id)
  require after == before + [again]
  claim present(learners, after) == present(learners, before)

  prove every id: LearnerId {
    presence.last_arrived(after, id) == presence.last_arrived(before, id)
  }
}

// Returns a group for each topic that someone here has missed, with the most useful first.
pub fn rank(progress: Progress, here: [Learner]) -> List<Group> {
  // A group is just the people here who have that gap, so nobody is pulled out of class in vain.
  claim every group in result {
    not group.learners.is_empty()
      and group.learners == here.filter(it => progress.has_gap(it, group.topic.id))
      and group.is_urgent == any it in group.learners { progress.needs_next(it, group.topic.id) }
  }

  // Nobody's gap is overlooked.
  claim every topic in progress.topics {
    if here.any(it => progress.has_gap(it, topic.id)) {
      any group in result { group.topic == topic }
    }
  }

  // A group's position is its topic's place in the course, and no topic is listed twice.
  claim every group in result { progress.topics.get(group.position) == group.topic }
  claim result.all_distinct(group => group.position)
  claim if progress.topics.all_distinct(it => it.id) { result.all_distinct(it => it.topic.id) }

  claim every below in 0..result.size {
    every above in 0..below { may_outrank(result[above], result[below]) }
  }

  all = List.filled_by(progress.topics.size, position => group_at(progress, here, position))
  var groups = all.filter(group => not group.learners.is_empty())
  groups.sort_by(group => (not group.is_urgent, -group.learners.size, group.position))
  groups
}

// Of two groups that are equal otherwise, the earlier topic goes first, since the later may need
// it.
spec fn may_outrank(above: Group, below: Group) -> Bool {
  if above.is_urgent != below.is_urgent { return above.is_urgent }
  if above.learners.size != below.learners.size { return above.learners.size > below.learners.size }
  above.position < below.position
}

fn group_at(progress: Progress, here: [Learner], position: Size) -> Group {
  topic = progress.topics[position]
  learners = here.filter(it => progress.has_gap(it, topic.id))
  Group {
    topic,
    position,
    learners,
    is_urgent: learners.any(it => progress.needs_next(it, topic.id)),
  }
}
