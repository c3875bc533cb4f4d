// The ranked groups, in the form that the board and the side room show.
import ./course { TopicId }
import ./gaps { Progress }
import ./ranking { Group }
import ./roll { Class, ClassId, Learner }

// The people in one group who come from the same class. `needed_for` is that class's next lesson,
// if it depends on the group's topic.
pub data ClassShare {
  key id: ClassId,
  name: Text,
  room: Text,
  names: List<Text>,
  needed_for: Text?,
}

pub data Suggestion {
  key topic_id: TopicId,
  title: Text,
  size: Int,
  is_urgent: Bool,
  shares: List<ClassShare>,
}

pub fn for_tonight(progress: Progress, classes: [Class], here: [Learner]) -> List<Suggestion> {
  ranking.rank(progress, here).map(group => Suggestion {
    topic_id: group.topic.id,
    title: group.topic.title,
    size: group.learners.size,
    is_urgent: group.is_urgent,
    shares: classes.filter_map(class => share_of(progress, group, class)),
  })
}

fn share_of(progress: Progress, group: Group, class: Class) -> ClassShare? {
  members = group.learners.filter(learner => learner.class_id == class.id)
  is_needed = progress.needs_next(try members.first(), group.topic.id)
  ClassShare {
    id: class.id,
    name: class.name,
    room: class.room,
    names: members.map(learner => Text(learner.name)),
    needed_for: if is_needed { progress.next_title(class.id) } else { none },
  }
}
