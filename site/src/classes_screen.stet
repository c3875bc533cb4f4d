// Where the coordinator adds, edits and removes classes.
import calls
import editing { Draft }
import widgets/dialog
import ../../src/classes { ListedClass }
import ./forms { DialogButtons, Field }
import ./layout { SetupScreen }

view ClassesScreen() at "/setup/classes" in SetupScreen {
  live listed = await Server.classes.list()

  <title>"Classes"</title>
  <div class="with-aside">
    <div>
      if @listed.is_empty() { <p class="empty">"There are no classes yet."</p> }
      <ul class="list">
        for item in @listed { <ClassRow item={item}/> }
      </ul>
    </div>
    <form
      class="card"
      on.submit={
        _ = await Server.classes.add(form)
        form.reset()
      }
    >
      <Field label="New class" name="name" required autocomplete="off"/>
      <Field label="Its room" name="room" required autocomplete="off"/>
      <button class="primary">"Add class"</button>
    </form>
  </div>
}

view ClassRow(item: ListedClass) {
  live name = item.details.name
  live decision = calls.deciding_on(item)
  var is_editing = false

  <li>
    <div><strong>{@name}</strong><small>{item.details.room}</small></div>
    <button class="ghost" aria-label="Edit {@name}" on.click={@is_editing = true}>"Edit"</button>
    <button
      class="ghost"
      aria-label="Remove {@name}"
      on.click={
        if await dialog.confirm("Remove {@name}?", accept: "Remove it", is_destructive: true) {
          await Server.classes.remove(@decision.seen)
        }
      }
    >
      "Remove"
    </button>
    if @is_editing {
      <ClassEditor item={item} on.close={@is_editing = false}/>
    }
  </li>
}

view ClassEditor(item: ListedClass, on.close) {
  var draft = Draft.of(item.details)

  <dialog.Dialog aria-label="Edit class" on.close={on.close()}>
    <form
      edits={edit @draft}
      key={item.id}
      on.submit={
        await Server.classes.update(item.id, form)
        on.close()
      }
    >
      <h2>"Edit class"</h2>
      <Field label="Name" value={edit @draft.name} required/>
      <Field label="Room" value={edit @draft.room} required/>
      <DialogButtons on.cancel={on.close()}/>
    </form>
  </dialog.Dialog>
}
