// Decides which catch-up would help the most people in the building.
import ./course { Topic }
import ./gaps { Progress }
import ./roll { Learner }

// The people here who missed one topic, from any class. `position` is the topic's in the course,
// and it's urgent if the next lesson of one of them depends on it.
pub data Group { topic: Topic, position: Size, learners: List<Learner>, is_urgent: Bool }

// Returns a group for each topic that someone here has missed, with the most useful first.
pub fn rank(progress: Progress, here: [Learner]) -> List<Group> {
  // A group is just the people here who have that gap, so nobody is pulled out of class in vain.
  claim every group in result {
    not group.learners.is_empty()
      and group.learners == here.filter(it => progress.has_gap(it, group.topic.id))
      and group.is_urgent == any it in group.learners { progress.needs_next(it, group.topic.id) }
  }

  // Nobody's gap is overlooked.
  claim every topic in progress.topics {
    if here.any(it => progress.has_gap(it, topic.id)) {
      any group in result { group.topic == topic }
    }
  }

  // A group's position is its topic's place in the course, and no topic is listed twice.
  claim every group in result { progress.topics.get(group.position) == group.topic }
  claim result.all_distinct(group => group.position)
  claim if progress.topics.all_distinct(it => it.id) { result.all_distinct(it => it.topic.id) }

  claim every below in 0..result.size {
    every above in 0..below { may_outrank(result[above], result[below]) }
  }

  all = List.filled_by(progress.topics.size, position => group_at(progress, here, position))
  var groups = all.filter(group => not group.learners.is_empty())
  groups.sort_by(group => (not group.is_urgent, -group.learners.size, group.position))
  groups
}

// Of two groups that are equal otherwise, the earlier topic goes first, since the later may need
// it.
spec fn may_outrank(above: Group, below: Group) -> Bool {
  if above.is_urgent != below.is_urgent { return above.is_urgent }
  if above.learners.size != below.learners.size { return above.learners.size > below.learners.size }
  above.position < below.position
}

fn group_at(progress: Progress, here: [Learner], position: Size) -> Group {
  topic = progress.topics[position]
  learners = here.filter(it => progress.has_gap(it, topic.id))
  Group {
    topic,
    position,
    learners,
    is_urgent: learners.any(it => progress.needs_next(it, topic.id)),
  }
}
