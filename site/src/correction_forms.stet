// The forms that correct an entry. Each gives `on.save` the number of the entry that it added.
import time { Date }
import widgets/combobox { Option }
import ../../src/classes
import ../../src/corrections { MovementFacts, TeachingFacts }
import ../../src/course { TopicId }
import ../../src/entries { Reason }
import ../../src/learners
import ../../src/roll { ClassId }
import ../../src/topics
import ./forms { Field, LearnerPicker, Unpicked }

pub view MovementForm(number: Int, logged: MovementFacts, on.save: Int) {
  live learner_list = Server.learners.list()

  people = @learner_list else return

  // allow(unchecked-edit): An entry never changes, and the server refuses a second correction.
  <form on.submit={await on.save(await Server.corrections.correct_movement(number, form))}>
    <label>
      "Who"
      <select name="learner_id" value={logged.learner_id}>
        for person in people { <option value={person.id}>{person.details.name}</option> }
      </select>
    </label>
    <div class="field-pair">
      <label>
        "What they did"
        <select name="direction" value={logged.direction}>
          <option value="arrived">"Arrived"</option>
          <option value="left">"Left"</option>
        </select>
      </label>
      <Field label="Time" name="time" type="time" value={logged.time} required/>
    </div>
    <ReasonAndSave/>
  </form>
}

pub view TeachingForm(number: Int, logged: TeachingFacts, on.save: Int) {
  live learner_list = Server.learners.list()
  live class_list = Server.classes.list()
  live topic_list = Server.topics.list()
  var learner_ids = logged.learner_ids
  var unpicked = Unpicked {}

  fn save(evening: Date, topic_id: TopicId, class_id: ClassId?, reason: Reason) {
    if @unpicked.stops_save() { return }
    facts = TeachingFacts { evening, topic_id, class_id, learner_ids: @learner_ids }
    await on.save(await Server.corrections.correct_teaching(number, facts, reason))
  }

  people = @learner_list else return
  class_choices = @class_list else return
  topic_choices = @topic_list else return

  // allow(unchecked-edit): An entry never changes, and the server refuses a second correction.
  <form on.submit={await save(form)}>
    <label>
      "Topic"
      <select name="topic_id" value={logged.topic_id}>
        for topic in topic_choices { <option value={topic.id}>{topic.details.title}</option> }
      </select>
    </label>
    <div class="field-pair">
      <label>
        "Taught in"
        <select name="class_id" value={logged.class_id}>
          <option value="">"A catch-up"</option>
          for class in class_choices {
            <option value={class.id}>"{class.details.name}'s lesson"</option>
          }
        </select>
      </label>
      <Field label="Evening" name="evening" type="date" value={logged.evening} required/>
    </div>
    <LearnerPicker
      label="Who was taught"
      options={people.map(it => Option { value: "{it.id}", label: it.details.name })}
      chosen={edit @learner_ids}
      unpicked={edit @unpicked}
    />
    <ReasonAndSave/>
  </form>
}

view ReasonAndSave() {
  <Field label="Reason for the change" name="reason" required autocomplete="off"/>
  <button class="primary">"Save the correction"</button>
}

pub view StrikeOutForm(number: Int, on.save: Int) {
  <form class="card" on.submit={await on.save(await Server.corrections.strike_out(number, form))}>
    <h2>"Or did it never happen?"</h2>
    <Field label="Reason for striking it out" name="reason" required autocomplete="off"/>
    <button class="danger">"Strike it out"</button>
  </form>
}
