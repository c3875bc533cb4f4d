// One learner's gaps and attendance, as they see them and as staff do.
import icons { Icon }
import locale
import ../../src/attendance { Evening, Note }
import ../../src/record { Record, RecordTopic }

pub view RecordView(shown: Record) {
  live missed = shown.topics.filter(it => it.status is :urgent_gap)
    + shown.topics.filter(it => it.status is :gap)
  live done = shown.topics.count(it => it.status is :received)

  <dl class="stats">
    <div><dt>"Topics done"</dt><dd>"{@done} of {shown.topics.size}"</dd></div>
    <div><dt>"To catch up on"</dt><dd>"{@missed.size}"</dd></div>
    <div><dt>"Evenings attended"</dt><dd>"{shown.evenings.count(it => it.was_here)}"</dd></div>
    <div><dt>"Next lesson"</dt><dd>{shown.next_lesson else "None"}</dd></div>
  </dl>
  <div class="with-aside">
    <div class="stack">
      <h2>"To catch up on"</h2>
      if @missed.is_empty() { <p class="alert success">"All caught up."</p> }
      <ul class="list to-catch-up">
        for topic in @missed {
          <MissedTopic topic={topic} next_lesson={shown.next_lesson}/>
        }
      </ul>
      <h2>"The course"</h2>
      <ol class="path">
        for topic in shown.topics {
          <PathStep topic={topic} is_next={topic.title == shown.next_lesson}/>
        }
      </ol>
    </div>
    <div class="stack">
      <h2>"Attendance"</h2>
      if shown.evenings.is_empty() { <p class="empty">"No evenings have been logged yet."</p> }
      <ul class="list evenings">
        for evening in shown.evenings { <EveningRow evening={evening}/> }
      </ul>
    </div>
  </div>
}

view MissedTopic(topic: RecordTopic, next_lesson: Text?) {
  <li>
    <div><strong>{topic.title}</strong><small>{topic.summary}</small></div>
    if topic.status is :urgent_gap and next_lesson is some(lesson) {
      <span class="badge gap urgent"><Icon name={icons.zap}/>"Needed for {lesson}"</span>
    }
  </li>
}

view PathStep(topic: RecordTopic, is_next: Bool) {
  <li class="step-{topic.status.name}" class.next={is_next}>
    {topic.title}
    <small>
      match topic.status {
        :received => "Done"
        :gap | :urgent_gap => "To catch up on"  // It may have been taught before they joined.
        :to_come => if is_next { "Next lesson" } else { "Still to come" }
      }
    </small>
  </li>
}

view EveningRow(evening: Evening) {
  <li>
    <div>
      <strong>{locale.date(evening.date, :full)}</strong>
      for at, note in evening.notes key at { <small>{wording(note)}</small> }
      for at, note in evening.taken_back key at {
        <small><del>{wording(note)}</del> " (corrected)"</small>
      }
    </div>
    if evening.was_here {
      <span class="badge success">"Came"</span>
    } else if evening.notes.any(it => it is :missed(_)) {
      <span class="badge">"Away"</span>
    }
  </li>
}

fn wording(note: Note) -> Text {
  match note {
    :arrived(at) => "Arrived at {locale.time(at)}"
    :left(at) => "Left at {locale.time(at)}"
    :lesson(title) => "Lesson on {title}"
    :catch_up(title) => "Caught up on {title}"
    :missed(title) => "Missed {title}"
  }
}
