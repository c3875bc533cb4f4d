// Where the coordinator arranges the course.
import calls
import locale
import extra/sortable { Sortable }
import widgets/dialog
import ../../src/topics { ListedTopic }
import ./layout { SetupScreen }
import ./topic_forms { NewTopicForm, TopicEditor }

view CourseScreen() at "/setup/course" in SetupScreen {
  live saved = await Server.topics.list()
  live listed = with_pending_moves(@saved)

  <title>"Course"</title>
  <div class="with-aside">
    <div class="stack">
      if @listed.is_empty() {
        <p class="empty">"The course has no topics yet."</p>
      } else {
        <p class="muted">"Classes take the topics in this order, unless a tutor picks another."</p>
      }
      <Sortable
        items={@listed}
        id={topic => topic.id}
        name={topic => "topic {topic.details.title}"}
        label="Topics"
        on.move={Server.topics.move(value.id, value.before)}
      >
        view row(topic) { <TopicRow topic={topic} listed={@listed}/> }
      </Sortable>
    </div>
    <NewTopicForm earlier={@listed}/>
  </div>
}

// Without this, a row that's dropped would jump back until the server had answered.
fn with_pending_moves(take listed: List<ListedTopic>) -> List<ListedTopic> {
  for call in Server.topics.move.pending {
    moved = listed.remove(listed.find_where(it => it.id == call.args.id) else continue)
    listed.insert(listed.find_where(it => it.id == call.args.before) else listed.size, moved)
  }

  listed
}

view TopicRow(topic: ListedTopic, listed: [ListedTopic]) {
  live title = topic.details.title
  live earlier = listed[..(listed.find_where(it => it.id == topic.id) else 0)]
  live needs = listed.filter(it => topic.details.needs.has(it.id)).map(it => Text(it.details.title))
  live decision = calls.deciding_on(topic)
  var is_editing = false

  <div class="topic-row">
    <div>
      <strong>{@title}</strong>
      <small>
        if @needs.is_empty() { "Needs nothing first" } else { "Needs {locale.list(@needs)}" }
      </small>
    </div>
    <button class="ghost small" aria-label="Edit {@title}" on.click={@is_editing = true}>
      "Edit"
    </button>
    <button
      class="ghost small"
      aria-label="Remove {@title}"
      on.click={
        if await dialog.confirm("Remove {@title}?", accept: "Remove it", is_destructive: true) {
          await Server.topics.remove(@decision.seen)
        }
      }
    >
      "Remove"
    </button>
  </div>
  if @is_editing {
    <TopicEditor topic={topic} earlier={@earlier} on.close={@is_editing = false}/>
  }
}
