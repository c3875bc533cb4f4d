// The dialog in which a tutor logs which topic they taught, and to whom.
import locale
import time { Date }
import widgets/combobox { Option }
import widgets/dialog
import widgets/toasts
import ../../src/course { TopicId }
import ../../src/register { Register, RegisterRow, Sheet }
import ../../src/roll { ClassId, LearnerId }
import ../../src/side_room
import ../../src/teaching
import ./classroom { who_is_in_classroom }
import ./forms { DialogButtons, Field, LearnerPicker, LearnerTick, Unpicked }

pub view LessonDialog(sheet: Sheet, tonight: Register, on.close) {
  live others = tonight.sheets.filter(it => it.id != sheet.id).flat_map(it => it.rows)
  live options = @others.map(row => Option { value: "{row.id}", label: row.name })

  // These are set as the dialog opens, so that a colleague's entry can't change what's being
  // logged.
  var topic_id: TopicId? = sheet.topics.first_where(topic => topic.is_next)?.id
  var evening: Date? = tonight.evening
  var ticked = who_is_in_classroom(sheet).map(row => row.id)
  var unpicked = Unpicked {}

  // The evening that the ticks were set for. It's none while they're being fetched.
  var ticked_for: Date? = tonight.evening
  live is_ready = @evening is not none and @ticked_for == @evening

  // The register may be out of date. So this has the ticks that came from it, until the server has
  // said which of those people are in the side room.
  var unconfirmed = who_is_in_classroom(sheet).map(row => row.id)
  live may_save = @is_ready and @unconfirmed.is_empty()

  // The register has tonight's people. FindWhoCame fetches any other evening's.
  task tick_afresh {
    restart on @evening

    if @is_ready { return }
    (@ticked, @ticked_for) = if @evening == tonight.evening {
      (who_is_in_classroom(sheet).map(row => row.id), @evening)
    } else {
      ([], none)
    }

    @unconfirmed = @ticked
  }

  // Someone who is moved meanwhile shows under their new class, and one who is withdrawn drops out.
  live learner_ids = (sheet.rows + @others).map(row => row.id).filter(id => @ticked.has(id))

  <dialog.Dialog aria-label="Lesson" on.close={on.close()}>
    <form
      on.submit={
        if not @may_save or @unpicked.stops_save() { return }
        taught = @topic_id else return
        _ = await Server.teaching.log_lesson(sheet.id, taught, @learner_ids, @evening)
        toasts.show("The lesson is logged.", kind: :success)
        on.close()
      }
    >
      <h2>"Log a lesson for {sheet.name}"</h2>
      <div class="field-pair">
        <label>
          "Topic"
          <select value={edit @topic_id} required>
            for topic in sheet.topics {
              <option value={topic.id}>
                {if topic.is_covered { "{topic.title} (again)" } else { topic.title }}
              </option>
            }
          </select>
        </label>
        <Field label="Evening" type="date" value={edit @evening} required/>
      </div>
      <fieldset class="stack" disabled={not @is_ready}>
        <legend>"Who was taught?"</legend>
        <small class="muted" role="status">
          match @evening {
            none => "Choose an evening, and check the year."  // A year below 1000 reads as none.
            some(shown) if not @is_ready => <FindWhoCame
              key={shown}
              class_id={sheet.id}
              evening={shown}
              on.find={(@ticked, @ticked_for) = (value, shown)}
            />
            some(shown) => {
              source = if shown == tonight.evening { "who is here" } else { "who came" }
              "The ticks come from {source} on {locale.date(shown, :full)}."
            }
          }
          if not @unconfirmed.is_empty() {
            <CheckSideRoom
              on.find={
                @ticked.retain(id => not (value.has(id) and @unconfirmed.has(id)))
                @unconfirmed = []
              }
            />
          }
        </small>
        <div class="ticks">
          for row in sheet.rows {
            <LearnerTick id={row.id} ticked={edit @ticked}>
              <span class="tick-label">
                {row.name}
                if @evening == tonight.evening { <SideRoomNote row={row}/> }
              </span>
            </LearnerTick>
          }
        </div>
        <LearnerPicker
          key={@evening}
          label="From other classes"
          options={@options}
          chosen={edit @ticked}
          unpicked={edit @unpicked}
        />
      </fieldset>
      <DialogButtons
        submit="Log for {@learner_ids.size.with_noun("person", "people")}"
        is_ready={@may_save}
        on.cancel={on.close()}
      />
    </form>
  </dialog.Dialog>
}

view SideRoomNote(row: RegisterRow) {
  live times = row.earlier_visits.map(it => "{locale.time(it.from)} to {locale.time(it.until)}")

  if row.is_in_side_room { <small class="in-room">" In the side room"</small> }
  if not @times.is_empty() { <small>" Side room, {locale.list(@times)}"</small> }
}

// The query is tried again until it's answered, but only while this is drawn. So a late reply can't
// tick another evening.
view FindWhoCame(class_id: ClassId, evening: Date, on.find: List<LearnerId>) {
  live came = Server.teaching.who_came(class_id, evening)

  task report {
    restart on @came

    if @came is some(ids) { on.find(ids) }
  }

  "Finding who came on {locale.date(evening, :full)}…"
  if @came.failure is some(refusal) { " {refusal.message}" }
}

view CheckSideRoom(on.find: List<LearnerId>) {
  live inside = Server.side_room.who_is_in()

  task report {
    restart on @inside

    if @inside is some(ids) { on.find(ids) }
  }

  " Checking who is in the side room…"
  if @inside.failure is some(refusal) { " {refusal.message}" }
}
