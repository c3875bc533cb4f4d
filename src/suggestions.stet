// The ranked groups, in the form that the board and the side room show.
import ./course { TopicId }
import ./gaps { Progress }
import ./ranking { Group }
import ./roll { Class, ClassId, Learner }

// The people in one group who come from the same class. `needed_for` is that class's next lesson,
// if it depends on the group's topic.
pub data ClassShare {
  key id: ClassId,
  name: Text,
  room: Text,
  names: List<Text>,
  needed_for: Text?,
}

pub data Suggestion {
  key topic_id: TopicId,
  title: Text,
  size: Int,
  is_urgent: Bool,
  shares: List<ClassShare>,
}

pub fn for_tonight(progress: Progress, classes: [Class], here: [Learner]) -> List<Suggestion> {
  spec groups = ranking.rank(progress, here)
  claim result.size == groups.size
    and every at, group in groups { shows(result[at], group, classes) }

  // Everyone who is named is here, and has missed that topic.
  claim every suggestion in result {
    every name: Text {
      if suggestion.names(name) {
        any it in here {
          it.name == name and progress.has_gap(it, suggestion.topic_id)
        }
      }
    }
  }

  ranked = ranking.rank(progress, here)
  prove every group in ranked {
    every it in group.learners { here.has(it) and progress.has_gap(it, group.topic.id) }
  }

  ranked.map(group => Suggestion(progress, classes, group))
}

pub spec fn Suggestion.names(self, name: Text) -> Bool {
  any share in @shares { share.names.has(name) }
}

fn Suggestion.new(progress: Progress, classes: [Class], group: Group) -> Suggestion {
  claim shows(result, group, classes)
  claim every name: Text {
    if result.names(name) {
      any it in group.learners { it.name == name }
    }
  }

  Suggestion {
    topic_id: group.topic.id,
    title: group.topic.title,
    size: group.learners.size,
    is_urgent: group.is_urgent,
    shares: classes.filter_map(class => share_of(progress, group, class)),
  }
}

// Each person in the group is named under their own class, and nobody else is named.
spec fn shows(suggestion: Suggestion, group: Group, classes: [Class]) -> Bool {
  suggestion.topic_id == group.topic.id
    and suggestion.title == group.topic.title
    and suggestion.size == group.learners.size
    and suggestion.is_urgent == group.is_urgent
    and (every share in suggestion.shares { names_its_members(share, group) })
    and every class in classes {
      if group.learners.any(it => it.class_id == class.id) {
        suggestion.shares.any(it => it.id == class.id)
      }
    }
}

spec fn names_its_members(share: ClassShare, group: Group) -> Bool {
  share.names == group.learners.filter(it => it.class_id == share.id).map(it => Text(it.name))
}

fn share_of(progress: Progress, group: Group, class: Class) -> ClassShare? {
  claim (result is none) == every it in group.learners { it.class_id != class.id }
  claim if result is some(share) { share.id == class.id and names_its_members(share, group) }
  claim if result is some(share) {
    every name in share.names {
      any it in group.learners { it.name == name }
    }
  }

  // It names the class's next lesson exactly when that depends on the topic.
  claim if result is some(share) {
    if progress.next_lesson(class.id) is some(next)
        and course.depends_on(progress.topics, next.id, group.topic.id) {
      share.needed_for == next.title
    } else {
      share.needed_for is none
    }
  }

  members = group.learners.filter(learner => learner.class_id == class.id)
  is_needed = progress.needs_next(try members.first(), group.topic.id)
  ClassShare {
    id: class.id,
    name: class.name,
    room: class.room,
    names: members.map(learner => Text(learner.name)),
    needed_for: if is_needed { progress.next_title(class.id) } else { none },
  }
}
