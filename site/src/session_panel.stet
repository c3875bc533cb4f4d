// The open session on the side-room screen, where any of the staff can change or end it.
import locale
import widgets/dialog
import widgets/toasts
import ../../src/course { TopicId }
import ../../src/occupancy { OpenSession }
import ../../src/sessions
import ../../src/side_room { CurrentSession }
import ./candidate_label { CandidateLabel }
import ./forms { LearnerTick }

// Draw it with the session's id as its key, so that its dialogs close when that session ends.
pub view SessionPanel(current: CurrentSession) {
  live session = current.shown
  var is_finishing = false

  fn cancel() {
    is_sure = await dialog.confirm(
      "Cancel the session on {@session.title}?",
      "No catch-up will be logged, and no gap will close.",
      accept: "Cancel it",
      decline: "Keep it",
      is_destructive: true,
    )

    if is_sure { await Server.sessions.cancel(@session.id) }
  }

  <section class="card stack session" aria-label="This session">
    <hgroup>
      <p class="eyebrow">{state_of(@session)}</p>
      <h2>{@session.title}</h2>
      <p><StartedBy session={@session}/></p>
    </hgroup>
    if @session.is_running {
      <div class="columns"><Occupants session={@session}/><Waiting current={current}/></div>
    } else {
      <p class="alert warning">"Its evening is over. Finish or cancel it to free the room."</p>
    }
    <div class="row">
      <button class="primary" on.click={@is_finishing = true}>"Finish"</button>
      <button on.click={await cancel()}>"Cancel the session"</button>
    </div>
  </section>
  if @is_finishing {
    <FinishDialog current={current} on.close={@is_finishing = false}/>
  }
}

pub fn running_topic(session: OpenSession?) -> TopicId? {
  if session?.is_running == true { session?.topic_id } else { none }
}

pub fn state_of(session: OpenSession) -> Text {
  if session.is_running { "Side room in use" } else { "Unfinished session" }
}

pub view StartedBy(session: OpenSession) {
  "Started by {session.starter} at {locale.time(session.started_at)}"
  if not session.is_running { " on {locale.date(session.evening, :full)}" }
}

view Occupants(session: OpenSession) {
  <div class="occupants">
    <h3>
      "In the room: {session.occupants.size}, with {session.seats.with_noun("seat", "seats")}"
    </h3>
    if session.occupants.is_empty() { <p class="muted">"Nobody is in the room."</p> }
    <ul class="list">
      for person in session.occupants {
        <li>
          <div><strong>{person.name}</strong></div>
          <button
            aria-label="Send {person.name} back to class"
            on.click={await Server.sessions.send_back(session.id, person.id)}
          >
            "Send back"
          </button>
        </li>
      }
    </ul>
  </div>
}

view Waiting(current: CurrentSession) {
  <div class="waiting">
    <h3>"Missed it too"</h3>
    if current.waiting.is_empty() { <p class="muted">"Nobody else here has missed it."</p> }
    <ul class="list">
      for person in current.waiting {
        <li>
          <div><CandidateLabel person={person}/></div>
          <button
            aria-label="Add {person.name}"
            on.click={await Server.sessions.add(current.shown.id, person.id)}
          >
            "Add"
          </button>
        </li>
      }
    </ul>
  </div>
}

view FinishDialog(current: CurrentSession, on.close) {
  // This is set as the dialog opens, so that a colleague's change can't alter what's being logged.
  var ticked = current.attendees.filter(it => it.whereabouts is not :taken_out).map(it => it.id)
  live taught = current.attendees.map(it => it.id).filter(id => @ticked.has(id))

  <dialog.Dialog aria-label="Finish the session" on.close={on.close()}>
    <form
      on.submit={
        _ = await Server.sessions.finish(current.shown.id, @taught)
        toasts.show("The catch-up is logged.", kind: :success)
      }
    >
      <h2>"Finish {current.shown.title}"</h2>
      <p class="muted">"This logs a catch-up for {locale.date(current.shown.evening, :full)}."</p>
      <fieldset class="ticks">
        <legend>"Who was taught?"</legend>
        for person in current.attendees {
          <LearnerTick id={person.id} ticked={edit @ticked}>
            <span class="tick-label">
              {person.name}
              if person.whereabouts is :went_home { <small>" Left the building"</small> }
            </span>
          </LearnerTick>
        }
      </fieldset>
      <footer>
        <button type="button" on.click={on.close()}>"Back"</button>
        <button class="primary" disabled={@taught.is_empty()}>
          "Log the catch-up for {@taught.size.with_noun("person", "people")}"
        </button>
      </footer>
    </form>
  </dialog.Dialog>
}
