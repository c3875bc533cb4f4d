// Where the coordinator says what time zone the center is in.
import editing { Draft }
import locale
import widgets/toasts
import ../../src/time_zone
import ./forms { Field }
import ./layout { SetupScreen }

view TimeZoneScreen() at "/setup/time-zone" in SetupScreen {
  live saved = await Server.time_zone.name()
  var draft = Draft.of(@saved)

  <title>"Time zone"</title>
  <form
    class="card short-form"
    edits={edit @draft}
    key={1}
    on.submit={
      await Server.time_zone.update(form)
      toasts.show("The time zone is saved.", kind: :success)
    }
  >
    <Field label="The center's time zone" value={edit @draft} required/>
    <small class="muted">"At midnight in this zone, the building counts as empty again."</small>
    <button class="primary">"Save"</button>
  </form>
}

// In the wrong zone, the board could empty in the middle of an evening.
pub view TimeZoneWarning(at_center: Str) {
  if locale.zone_name() is some(on_device) and on_device != at_center {
    <p class="alert warning">
      <span>
        "The center is on {at_center} time, but this device is on {on_device} time. "
        <a href="/setup/time-zone">"Check the time zone"</a>
      </span>
    </p>
  }
}
