pub fn topic(id: Int, needs: List<Int> = []) -> Topic {
  Topic { id: TopicId(id), title: "A topic", summary: "", needs: needs.map(it => TopicId(it)) }
}

test "a topic can't need itself, a later topic or one that isn't in the course" {
  expect is_in_order([]) and is_in_order([topic(1), topic(2, [1])])
  expect not is_in_order([topic(1, [each(1, 2, 9)]), topic(2)])
}

test "a lesson depends on its prerequisites and on theirs, but not on every earlier topic" {
  topics = [topic(1), topic(2), topic(3, [1]), topic(4, [3]), topic(5, [4, 2])]
  expect prerequisites(topics, TopicId(4)) == [TopicId(3), TopicId(1)]
  expect prerequisites(topics, TopicId(5)).size == 4
  expect prerequisites(topics, TopicId(2)).size == 0
}
