// The dialog in which a tutor logs which topic they taught, and to whom.
import time { Date }
import widgets/combobox { Option }
import widgets/dialog
import widgets/toasts
import ../../src/course { TopicId }
import ../../src/register { Register, Sheet }
import ../../src/teaching
import ./forms { DialogButtons, Field, LearnerPicker, LearnerTick }

pub view LessonDialog(sheet: Sheet, tonight: Register, on.close) {
  live others = tonight.sheets.filter(it => it.id != sheet.id).flat_map(it => it.rows)
  live options = @others.map(row => Option { value: "{row.id}", label: row.name })

  // These are set as the dialog opens, so that a colleague's entry can't change what's being
  // logged.
  var topic_id: TopicId? = sheet.topics.first_where(topic => topic.is_next)?.id
  var evening: Date? = tonight.evening
  var ticked = sheet.rows.filter(row => row.whereabouts is :here(_)).map(row => row.id)

  // Someone who is moved meanwhile shows under their new class, and one who is withdrawn drops out.
  live learner_ids = (sheet.rows + @others).map(row => row.id).filter(id => @ticked.has(id))

  <dialog.Dialog aria-label="Lesson" on.close={on.close()}>
    <form
      on.submit={
        taught = @topic_id else return
        _ = await Server.teaching.log_lesson(sheet.id, taught, @learner_ids, @evening)
        toasts.show("The lesson is logged.", kind: :success)
        on.close()
      }
    >
      <h2>"Log a lesson for {sheet.name}"</h2>
      <div class="field-pair">
        <label>
          "Topic"
          <select value={edit @topic_id} required>
            for topic in sheet.topics {
              <option value={topic.id}>
                {if topic.is_covered { "{topic.title} (again)" } else { topic.title }}
              </option>
            }
          </select>
        </label>
        <Field label="Evening" type="date" value={edit @evening} required/>
      </div>
      <fieldset class="ticks">
        <legend>"Who was taught?"</legend>
        for row in sheet.rows {
          <LearnerTick id={row.id} ticked={edit @ticked}>{row.name}</LearnerTick>
        }
      </fieldset>
      <LearnerPicker label="From other classes" options={@options} chosen={edit @ticked}/>
      <DialogButtons
        submit="Log for {@learner_ids.size.with_noun("person", "people")}"
        on.cancel={on.close()}
      />
    </form>
  </dialog.Dialog>
}
