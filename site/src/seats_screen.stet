// Where the coordinator says how many people fit in the side room.
import editing { Draft }
import widgets/toasts
import ../../src/seats
import ./forms { Field }
import ./layout { SetupScreen }

view SeatsScreen() at "/setup/seats" in SetupScreen {
  live saved = await Server.seats.count()
  var draft = Draft.of(@saved)

  <title>"Seats"</title>
  <form
    class="card short-form"
    edits={edit @draft}
    key={1}
    on.submit={
      await Server.seats.update(form)
      toasts.show("The seats are saved.", kind: :success)
    }
  >
    <Field label="Seats in the side room" inputmode="numeric" value={edit @draft} required/>
    <small class="muted">"Lowering the number turns nobody out."</small>
    <button class="primary">"Save"</button>
  </form>
}
