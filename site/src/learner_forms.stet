// The dialogs in which the coordinator adds a learner and edits one.
import editing { Draft }
import widgets/dialog
import ../../src/classes { ListedClass }
import ../../src/learners { ListedLearner }
import ./forms { DialogButtons, Field }

pub view NewLearnerDialog(choices: [ListedClass], on.close) {
  <dialog.Dialog aria-label="New learner" on.close={on.close()}>
    <form
      on.submit={
        _ = await Server.learners.add(form)
        on.close()
      }
    >
      <h2>"New learner"</h2>
      <Field label="Name" name="name" required autocomplete="off"/>
      <label>"Class" <select name="class_id"><ClassOptions choices={choices}/></select></label>
      <DialogButtons on.cancel={on.close()}/>
    </form>
  </dialog.Dialog>
}

pub view LearnerEditor(learner: ListedLearner, choices: [ListedClass], on.close) {
  var draft = Draft.of(learner.details)

  <dialog.Dialog aria-label="Edit learner" on.close={on.close()}>
    <form
      edits={edit @draft}
      key={learner.id}
      on.submit={
        await Server.learners.update(learner.id, form)
        on.close()
      }
    >
      <h2>"Edit learner"</h2>
      <Field label="Name" value={edit @draft.name} required/>
      <label>
        "Class"
        <select value={edit @draft.class_id}>
          <ClassOptions choices={choices}/>
          <option value="">"Withdrawn"</option>
        </select>
      </label>
      <small class="muted">
        "A learner who moves keeps what they've been taught. Their gaps follow the new class."
      </small>
      <DialogButtons on.cancel={on.close()}/>
    </form>
  </dialog.Dialog>
}

pub view ClassOptions(choices: [ListedClass]) {
  for choice in choices { <option value={choice.id}>{choice.details.name}</option> }
}
