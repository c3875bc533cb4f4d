// Beside a class's register: its next lesson, and the way to log one.
import locale
import widgets/menus
import ../../src/register { Register, Sheet }
import ../../src/teaching
import ./lesson_form { LessonDialog }

pub view LessonPanel(sheet: Sheet, tonight: Register, may_log: Bool) {
  live to_come = sheet.topics.filter(topic => not topic.is_covered)
  live covered = sheet.topics.size - @to_come.size
  live unready = sheet.rows.filter(row => row.gaps.any(gap => gap.is_urgent)).map(row => row.name)
  var is_logging = false

  <aside class="card stack" aria-label="Next lesson">
    <div class="row">
      <p class="eyebrow">"Next lesson"</p>
      if may_log and @to_come.size > 1 {
        <menus.Menu class="ghost small end" aria-label="Change the next lesson">
          view label() { "Change" }
          for topic in @to_come {
            <menus.RadioItem
              checked={topic.is_next}
              on.click={await Server.teaching.choose_next_lesson(sheet.id, topic.id)}
            >
              {topic.title}
            </menus.RadioItem>
          }
        </menus.Menu>
      }
    </div>
    <h2>{@to_come.first_where(topic => topic.is_next)?.title else "Nothing left to cover"}</h2>
    if not @unready.is_empty() {
      <p class="alert warning">"{locale.list(@unready)} missed something that it builds on."</p>
    }
    if not sheet.topics.is_empty() {
      <progress aria-label="Topics covered" value={@covered} max={sheet.topics.size}></progress>
      <small class="muted">"{@covered} of {sheet.topics.size} topics covered"</small>
      if may_log {
        <button class="primary" on.click={@is_logging = true}>"Log a lesson"</button>
      }
    }
  </aside>
  if @is_logging {
    <LessonDialog key={sheet.id} sheet={sheet} tonight={tonight} on.close={@is_logging = false}/>
  }
}
