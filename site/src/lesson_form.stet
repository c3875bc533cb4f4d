// The dialog in which a tutor logs which topic they taught, and to whom.
import locale
import time { Date }
import widgets/combobox { Option }
import widgets/dialog
import widgets/toasts
import ../../src/course { TopicId }
import ../../src/register { Register, RegisterRow, Sheet }
import ../../src/teaching
import ./forms { DialogButtons, Field, LearnerPicker, LearnerTick, Unpicked }
import ./lesson_ticks { TickStatus, Ticks }

pub view LessonDialog(sheet: Sheet, tonight: Register, on.close) {
  live others = tonight.sheets.filter(it => it.id != sheet.id).flat_map(it => it.rows)
  live options = @others.map(row => Option { value: "{row.id}", label: row.name })

  // These are set as the dialog opens, so that a colleague's entry can't change what's being
  // logged.
  var topic_id: TopicId? = sheet.topics.first_where(topic => topic.is_next)?.id
  var evening: Date? = tonight.evening
  var ticks = Ticks(sheet, tonight.evening, @evening)
  var unpicked = Unpicked {}

  task tick_afresh {
    restart on @evening

    @ticks = Ticks(sheet, tonight.evening, @evening)
  }

  // Someone who is moved meanwhile shows under their new class, and one who is withdrawn drops out.
  live learner_ids = (sheet.rows + @others).map(row => row.id).filter(id => @ticks.ids.has(id))

  <dialog.Dialog aria-label="Lesson" on.close={on.close()}>
    <form
      on.submit={
        if not @ticks.stage.may_save or @unpicked.stops_save() { return }
        taught = @topic_id else return
        _ = await Server.teaching.log_lesson(sheet.id, taught, @learner_ids, @evening)
        toasts.show("The lesson is logged.", kind: :success)
        on.close()
      }
    >
      <h2>"Log a lesson for {sheet.name}"</h2>
      <div class="field-pair">
        <label>
          "Topic"
          <select value={edit @topic_id} required>
            for topic in sheet.topics {
              <option value={topic.id}>
                {if topic.is_covered { "{topic.title} (again)" } else { topic.title }}
              </option>
            }
          </select>
        </label>
        <Field label="Evening" type="date" value={edit @evening} required/>
      </div>
      <fieldset class="stack" disabled={not @ticks.stage.may_tick}>
        <legend>"Who was taught?"</legend>
        <TickStatus class_id={sheet.id} tonight={tonight.evening} ticks={edit @ticks}/>
        <div class="ticks">
          for row in sheet.rows {
            <LearnerTick id={row.id} ticked={edit @ticks.ids}>
              <span class="tick-label">
                {row.name}
                if @evening == tonight.evening { <SideRoomNote row={row}/> }
              </span>
            </LearnerTick>
          }
        </div>
        <LearnerPicker
          key={@evening}
          label="From other classes"
          options={@options}
          chosen={edit @ticks.ids}
          unpicked={edit @unpicked}
        />
      </fieldset>
      <DialogButtons
        submit="Log for {@learner_ids.size.with_noun("person", "people")}"
        is_ready={@ticks.stage.may_save}
        on.cancel={on.close()}
      />
    </form>
  </dialog.Dialog>
}

view SideRoomNote(row: RegisterRow) {
  live times = row.earlier_visits.map(it => "{locale.time(it.from)} to {locale.time(it.until)}")

  if row.is_in_side_room { <small class="in-room">" In the side room"</small> }
  if not @times.is_empty() { <small>" Side room, {locale.list(@times)}"</small> }
}
