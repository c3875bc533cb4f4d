// Above a class's register: the way to log everyone out at once, and to undo that.
import icons { Icon }
import locale
import time { Date }
import widgets/dialog
import ../../src/dismissals
import ../../src/register { Sheet }
import ./classroom { who_is_in_classroom }
import ./forms { DialogButtons }

// Draw it with the class's id as its key, so that its question can't pass to another class.
pub view DismissalBar(sheet: Sheet, evening: Date, may_log: Bool) {
  var is_asking = false

  <div class="row dismissal">
    if sheet.dismissal is some(last) {
      <p role="status">
        "{sheet.name} was dismissed at {locale.time(last.at)}"
        if last.is_undone { ", and that was undone." } else { "." }
      </p>
      if may_log and not last.is_undone {
        <button
          aria-label="Undo {sheet.name}'s dismissal"
          on.click={await Server.dismissals.undo(sheet.id, last.id)}
        >
          "Undo"
        </button>
      }
    }
    if may_log {
      <button
        class="end"
        disabled={who_is_in_classroom(sheet).is_empty()}
        on.click={@is_asking = true}
      >
        <Icon name={icons.log_out}/>
        "Dismiss the class"
      </button>
    }
  </div>
  if @is_asking {
    <Question sheet={sheet} evening={evening} on.close={@is_asking = false}/>
  }
}

view Question(sheet: Sheet, evening: Date, on.close) {
  // These are set as the dialog opens, so that the tutor confirms just what they've read.
  var asked_on = evening
  var named = who_is_in_classroom(sheet)
  var staying = sheet.rows.filter(row => row.is_in_side_room).map(row => row.name)

  <dialog.Dialog aria-label="Dismiss {sheet.name}" on.close={on.close()}>
    <form
      on.submit={
        _ = await Server.dismissals.dismiss(sheet.id, @asked_on, @named.map(row => row.id))
        on.close()
      }
    >
      <h2>"Dismiss {sheet.name}?"</h2>
      <p>"This logs out {locale.list(@named.map(row => row.name))}."</p>
      if not @staying.is_empty() {
        verb = if @staying.size == 1 { "is" } else { "are" }
        <p>"{locale.list(@staying)} {verb} staying in the side room."</p>
      }
      if not sheet.has_lesson_tonight {
        <p class="alert warning">
          "{sheet.name} has no lesson logged for tonight. If it had one, log that first, "
          "since the lesson form ticks only those who are here."
        </p>
      }
      <DialogButtons
        submit="Log out {@named.size.with_noun("person", "people")}"
        on.cancel={on.close()}
      />
    </form>
  </dialog.Dialog>
}
