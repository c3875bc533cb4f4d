// Works out from the log who has missed what, and which of those gaps hold someone back.
import ./course { Topic, TopicId }
import ./entries { Entry, Teaching, counts }
import ./roll { ClassId, Learner, LearnerId }

// How far each class and learner has got. `plans` has the next lessons that tutors have chosen.
pub type Progress {
  pub readonly topics: List<Topic>,
  pub readonly plans: Map<ClassId, TopicId>,
  covered: Set<(ClassId, TopicId)>,
  received: Set<(LearnerId, TopicId)>,
}

pub spec fn shows_covering(entry: Entry, class_id: ClassId, topic_id: TopicId) -> Bool {
  entry.event is :teaching(it) and it.topic_id == topic_id and it.class_id == class_id
}

pub spec fn shows_receiving(entry: Entry, learner_id: LearnerId, topic_id: TopicId) -> Bool {
  entry.event is :teaching(it) and it.topic_id == topic_id and it.learner_ids.has(learner_id)
}

// A learner has a gap exactly when their class has covered a topic and no entry shows them
// receiving it.
pub proof fn gap_rule(
  topics: [Topic],
  plans: Map<ClassId, TopicId>,
  log: [Entry],
  learner: Learner,
  topic_id: TopicId,
) {
  spec is_covered = learner.class_id is some(class_id) and any entry in log {
    counts(log, entry) and shows_covering(entry, class_id, topic_id)
  }

  spec is_received = any entry in log {
    counts(log, entry) and shows_receiving(entry, learner.id, topic_id)
  }

  claim Progress(topics, plans, log).has_gap(learner, topic_id) == (is_covered and not is_received)
}

pub fn Progress.new(topics: [Topic], plans: Map<ClassId, TopicId>, log: [Entry]) -> Progress {
  claim result.topics == topics and result.plans == plans
  claim every class_id: ClassId {
    every topic_id: TopicId {
      result.has_covered(class_id, topic_id) == any entry in log {
        counts(log, entry) and shows_covering(entry, class_id, topic_id)
      }
    }
  }

  claim every learner_id: LearnerId {
    every topic_id: TopicId {
      result.has_received(learner_id, topic_id) == any entry in log {
        counts(log, entry) and shows_receiving(entry, learner_id, topic_id)
      }
    }
  }

  standing = entries.standing(log)
  Progress { topics, plans, covered: covered_in(standing), received: received_in(standing) }
}

fn covered_in(log: [Entry]) -> Set<(ClassId, TopicId)> {
  claim every pair: (ClassId, TopicId) {
    result.has(pair) == any entry in log { shows_covering(entry, pair.0, pair.1) }
  }

  var found = Set<(ClassId, TopicId)>()
  for entry in log {
    :teaching(taught) = entry.event else continue
    if taught.class_id is some(class_id) { found.add((class_id, taught.topic_id)) }
  }

  found
}

fn received_in(log: [Entry]) -> Set<(LearnerId, TopicId)> {
  claim every pair: (LearnerId, TopicId) {
    result.has(pair) == any entry in log { shows_receiving(entry, pair.0, pair.1) }
  }

  var found = Set<(LearnerId, TopicId)>()
  for entry in log {
    if entry.event is :teaching(taught) { add_learners(edit found, taught) }
  }

  found
}

fn add_learners(edit found: Set<(LearnerId, TopicId)>, taught: Teaching) {
  claim every pair: (LearnerId, TopicId) {
    found.has(pair)
      == ((old found).has(pair) or (pair.1 == taught.topic_id and taught.learner_ids.has(pair.0)))
  }

  for learner_id in taught.learner_ids { found.add((learner_id, taught.topic_id)) }
}

pub fn Progress.has_covered(self, class_id: ClassId, topic_id: TopicId) -> Bool {
  @covered.has((class_id, topic_id))
}

pub fn Progress.has_received(self, learner_id: LearnerId, topic_id: TopicId) -> Bool {
  @received.has((learner_id, topic_id))
}

pub fn Progress.has_gap(self, learner: Learner, topic_id: TopicId) -> Bool {
  class_id = learner.class_id else return false
  @has_covered(class_id, topic_id) and not @has_received(learner.id, topic_id)
}

// A class is due the topic that a tutor chose, until that's covered or leaves the course, and
// otherwise the first that it hasn't covered.
spec fn Progress.is_due(self, class_id: ClassId, topic_id: TopicId) -> Bool {
  chosen = @plans.get(class_id)
  if any topic in @topics { topic.id == chosen and not @has_covered(class_id, topic.id) } {
    return topic_id == chosen
  }

  any at, topic in @topics {
    topic.id == topic_id
      and not @has_covered(class_id, topic_id)
      and every earlier in @topics[..at] { @has_covered(class_id, earlier.id) }
  }
}

pub fn Progress.next_lesson(self, class_id: ClassId) -> Topic? {
  // It's the topic that's due, as the course has it, and none if no topic is due.
  claim every id: TopicId { (result?.id == id) == @is_due(class_id, id) }
  claim if result is some(next) { @topics.has(next) }

  // This checks `is_due` itself: a class is due a lesson until it has had them all.
  claim (result is none) == every topic in @topics { @has_covered(class_id, topic.id) }

  to_come = @topics.filter(topic => not @has_covered(class_id, topic.id))
  to_come.first_where(topic => topic.id == @plans.get(class_id)) else try to_come.first()
}

pub fn Progress.next_title(self, class_id: ClassId) -> Text? {
  @next_lesson(class_id).map(it => Text(it.title))
}

// Whether the learner's next lesson depends on this topic, directly or through others.
spec fn Progress.is_needed(self, learner: Learner, topic_id: TopicId) -> Bool {
  learner.class_id is some(class_id) and any next in @topics {
    @is_due(class_id, next.id) and course.depends_on(@topics, next.id, topic_id)
  }
}

pub fn Progress.needs_next(self, learner: Learner, topic_id: TopicId) -> Bool {
  claim result == @is_needed(learner, topic_id)

  class_id = learner.class_id else return false
  next = @next_lesson(class_id) else return false
  course.prerequisites(@topics, next.id).has(topic_id)
}

// Where a learner stands on one topic. An urgent gap is one that their next lesson depends on.
pub type Status = to_come | received | gap | urgent_gap

pub fn Progress.status(self, learner: Learner, topic_id: TopicId) -> Status {
  claim (result is :gap | :urgent_gap) == @has_gap(learner, topic_id)
  claim (result is :urgent_gap) == (@has_gap(learner, topic_id) and @is_needed(learner, topic_id))
  claim (result is :received) == @has_received(learner.id, topic_id)

  if @has_received(learner.id, topic_id) { return :received }
  if not @has_gap(learner, topic_id) { return :to_come }
  if @needs_next(learner, topic_id) { :urgent_gap } else { :gap }
}

pub fn Progress.gap_count(self, learner: Learner) -> Int {
  @topics.count(topic => @has_gap(learner, topic.id))
}

pub data Gap { key topic_id: TopicId, title: Text, is_urgent: Bool }

pub fn Progress.gaps_of(self, learner: Learner) -> List<Gap> {
  claim every id: TopicId {
    result.any(it => it.topic_id == id)
      == (@topics.any(it => it.id == id) and @has_gap(learner, id))
  }

  claim every gap in result { gap.is_urgent == @is_needed(learner, gap.topic_id) }

  @topics.filter(topic => @has_gap(learner, topic.id)).map(topic => Gap {
    topic_id: topic.id,
    title: topic.title,
    is_urgent: @needs_next(learner, topic.id),
  })
}
