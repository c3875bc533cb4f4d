// The forms that add a topic and edit one. Each offers only the earlier topics as prerequisites.
import editing { Draft }
import widgets/dialog
import ../../src/topics { ListedTopic, TopicDetails }
import ./forms { DialogButtons, Field }

pub view NewTopicForm(earlier: [ListedTopic]) {
  var draft = Draft<TopicDetails>.blank()
  live offered = earlier.map(it => it.id)

  // A topic that has been removed has no box left to untick.
  task untick_removed {
    restart on @offered

    @draft.needs.retain(need => @offered.any(id => need.value() == id))
  }

  <form
    class="card"
    edits={edit @draft}
    key={1}
    on.submit={
      _ = await Server.topics.add(form)
      form.reset()
    }
  >
    <Field label="New topic" value={edit @draft.title} required/>
    <TopicFields topic={edit @draft} earlier={earlier}/>
    <button class="primary">"Add topic"</button>
  </form>
}

pub view TopicEditor(topic: ListedTopic, earlier: [ListedTopic], on.close) {
  var draft = Draft.of(topic.details)

  <dialog.Dialog aria-label="Edit topic" on.close={on.close()}>
    <form
      edits={edit @draft}
      key={topic.id}
      on.submit={
        await Server.topics.update(topic.id, form)
        on.close()
      }
    >
      <h2>"Edit topic"</h2>
      <Field label="Title" value={edit @draft.title} required/>
      <TopicFields topic={edit @draft} earlier={earlier}/>
      <DialogButtons on.cancel={on.close()}/>
    </form>
  </dialog.Dialog>
}

view TopicFields(edit topic: Draft<TopicDetails>, earlier: [ListedTopic]) {
  <label>"What it covers" <textarea value={edit @topic.summary}></textarea></label>
  if not earlier.is_empty() {
    <fieldset>
      <legend>"What it needs first"</legend>
      for other in earlier {
        <label>
          <input type="checkbox" value={other.id} checked={edit @topic.needs}/>
          {other.details.title}
        </label>
      }
    </fieldset>
  }
}
