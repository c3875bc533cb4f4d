// The course is a list of topics, in the order that they're usually taught.

pub type TopicId = distinct Int

pub type Title = Text
  where not it.is_blank() and it.char_count() <= 40, "Enter a title of up to 40 characters."

pub type Summary = Text where it.char_count() <= 300, "Keep the summary to 300 characters."

// `needs` has the topic's own prerequisites, and not theirs.
pub data Topic { key id: TopicId, title: Title, summary: Summary, needs: List<TopicId> }

// Whether each topic comes after everything that it needs, which also rules out a circle.
pub fn is_in_order(topics: [Topic]) -> Bool {
  claim result == every at in 0..topics.size {
    every need in topics[at].needs {
      any earlier in topics[..at] { earlier.id == need }
    }
  }

  first_out_of_order(topics) is none
}

// Returns the first topic that needs one which doesn't come before it, and the one that it needs.
pub fn first_out_of_order(topics: [Topic]) -> (TopicId, TopicId)? {
  for at, topic in topics {
    for need in topic.needs {
      if not topics[..at].any(earlier => earlier.id == need) { return (topic.id, need) }
    }
  }

  none
}

spec fn has_unique_ids(topics: [Topic]) -> Bool {
  every at in 0..topics.size {
    every earlier in 0..at { topics[earlier].id != topics[at].id }
  }
}

// Returns all that a lesson depends on: its prerequisites, theirs, and so on.
pub fn prerequisites(topics: [Topic], lesson: TopicId) -> List<TopicId> {
  // Nothing that the lesson depends on is left out.
  claim if is_in_order(topics) and has_unique_ids(topics) {
    every topic in topics {
      if topic.id == lesson or result.has(topic.id) {
        every need in topic.needs { result.has(need) }
      }
    }
  }

  // Nothing else is put in.
  claim every id in result {
    any topic in topics {
      topic.needs.has(id) and (topic.id == lesson or result.has(topic.id))
    }
  }

  var found = List<TopicId>()

  // A topic only needs earlier ones, so one pass from the end finds them all.
  for topic in reverse topics {
    if topic.id != lesson and not found.has(topic.id) { continue }
    found += topic.needs.filter(need => not found.has(need))
  }

  found
}
