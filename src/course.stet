// The course is a list of topics, in the order that they're usually taught.

pub type TopicId = distinct Int

pub type Title = Text
  where not it.is_blank() and it.char_count() <= 40, "Enter a title of up to 40 characters."

pub type Summary = Text where it.char_count() <= 300, "Keep the summary to 300 characters."

// `needs` has the topic's own prerequisites, and not theirs.
pub data Topic { key id: TopicId, title: Title, summary: Summary, needs: List<TopicId> }

// Whether each topic comes after everything that it needs, which also rules out a circle.
pub fn is_in_order(topics: [Topic]) -> Bool {
  claim result == every at in 0..topics.size {
    every need in topics[at].needs {
      any earlier in topics[..at] { earlier.id == need }
    }
  }

  first_out_of_order(topics) is none
}

// Returns the first topic that needs one which doesn't come before it, and the one that it needs.
pub fn first_out_of_order(topics: [Topic]) -> (TopicId, TopicId)? {
  for at, topic in topics {
    for need in topic.needs {
      if not topics[..at].any(earlier => earlier.id == need) { return (topic.id, need) }
    }
  }

  none
}

pub fn has_unique_ids(topics: [Topic]) -> Bool {
  claim result == topics.all_distinct(it => it.id)

  for at, topic in topics {
    if topics[..at].any(earlier => earlier.id == topic.id) { return false }
  }

  true
}

// A lesson depends on each topic that it needs, and on whatever those depend on in turn.
pub spec fn depends_on(topics: [Topic], lesson: TopicId, other: TopicId) -> Bool {
  decreases topics.size

  any at, topic in topics {
    topic.id == lesson
      and any need in topic.needs { need == other or depends_on(topics[..at], need, other) }
  }
}

// Returns all that a lesson depends on: its prerequisites, theirs, and so on.
pub fn prerequisites(topics: [Topic], lesson: TopicId) -> List<TopicId> {
  claim every id: TopicId { result.has(id) == depends_on(topics, lesson, id) }

  // That's the rule. These two check `depends_on` itself, which is recursive and only looks at
  // earlier topics. First, it leaves out nothing that the lesson depends on.
  claim if is_in_order(topics) and topics.all_distinct(it => it.id) {
    every topic in topics {
      if topic.id == lesson or result.has(topic.id) {
        every need in topic.needs { result.has(need) }
      }
    }
  }

  // Second, it puts in nothing else.
  claim every id in result {
    any topic in topics {
      topic.needs.has(id) and (topic.id == lesson or result.has(topic.id))
    }
  }

  var found = List<TopicId>()

  // A topic only needs earlier ones, so one pass from the end finds them all.
  for at, topic in reverse topics {
    invariant every id: TopicId {
      depends_on(topics, lesson, id)
        == (found.has(id)
          or depends_on(topics[..at], lesson, id)
          or any it in found { depends_on(topics[..at], it, id) })
    }

    if topic.id != lesson and not found.has(topic.id) { continue }
    found += topic.needs.filter(need => not found.has(need))
  }

  found
}
