// The form that takes a group to the side room.
import router
import ../../src/course { TopicId }
import ../../src/sessions
import ../../src/side_room
import ./layout { Screen }
import ./side_room_screens { Candidates }

view StartScreen(topic_id: TopicId) at "/side-room/{topic_id}/start" in Screen {
  live group = await Server.side_room.group(topic_id)

  // This is set as the screen opens, so that a colleague's entry can't change who is being taken.
  var ticked = @group.first_picks
  live taken = @group.queue.map(it => it.id).filter(id => @ticked.has(id))

  <title>"Start a session on {@group.title}"</title>
  <hgroup><h1>"Start a session on {@group.title}"</h1><p>{@group.summary}</p></hgroup>
  <form
    class="short-form"
    on.submit={
      _ = await Server.sessions.start(topic_id, @taken)
      router.push("/side-room")
    }
  >
    if @group.open_title is some(title) {
      <p class="alert warning">
        "The side room isn't free until {title} is finished or cancelled."
      </p>
    }
    if @group.queue.is_empty() {
      <p class="empty">"Nobody in the building has missed this."</p>
    }
    <Candidates legend="Who are you taking?" people={@group.queue} ticked={edit @ticked}/>
    <small class="muted">
      "The room has {@group.seats.with_noun("seat", "seats")}. "
      "Those whose next lesson needs this come first, and then the earliest to arrive."
      if @group.queue.any(it => not it.groundwork.is_empty()) {
        " Anyone who also missed a topic that this builds on is skipped, but you can tick them."
      }
    </small>
    <footer>
      <button type="button" on.click={router.push("/side-room")}>"Back"</button>
      <button class="primary" disabled={@taken.is_empty()}>
        "Start with {@taken.size.with_noun("person", "people")}"
      </button>
    </footer>
  </form>
}
