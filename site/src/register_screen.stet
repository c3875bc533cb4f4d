// The tutors' register, with a tab for each class.
import avatar { Avatar }
import icons { Icon }
import locale
import widgets/tabs
import widgets/toasts
import ../../src/account
import ../../src/corrections
import ../../src/register { RegisterRow, Sheet }
import ../../src/roll { ClassId }
import ./dismissal_bar { DismissalBar }
import ./gap_badge { GapBadges }
import ./layout { Screen }
import ./lesson_panel { LessonPanel }

// A tutor who comes back from another screen finds the class that they left.
var last_class: ClassId? = none

view RegisterScreen(edit class: ClassId? = none) at "/register" in Screen {
  live me = await Server.account.me()
  live tonight = await Server.register.tonight()
  live may_log = @me.role is not :volunteer
  live sheets = @tonight.sheets

  // This is set as the screen opens, so that a class that's added or renamed can't take its place.
  var first_class = @sheets.first()?.id
  live wanted = [@class, @last_class, @first_class].filter_map(it => it).first()
  live shown = @sheets.find_where(it => it.id == @wanted) else 0

  <title>"Register"</title>
  <hgroup><h1>"Register"</h1><p>{locale.date(@tonight.evening, :full)}</p></hgroup>
  if @sheets.get(@shown) is some(sheet) {
    <tabs.Tabs
      id="classes"
      aria-label="Classes"
      items={@sheets.map(it => it.id)}
      selected={sheet.id}
      on.select={(@class, @last_class) = (value, value)}
    >
      view label(id) {
        if @sheets.first_where(it => it.id == id) is some(found) {
          <ClassLabel sheet={found}/>
        }
      }
    </tabs.Tabs>
    <tabs.Panel id="classes" class="with-aside">
      <div>
        <DismissalBar key={sheet.id} sheet={sheet} evening={@tonight.evening} may_log={@may_log}/>
        if sheet.rows.is_empty() { <p class="empty">"Nobody is in this class yet."</p> }
        <ul class="list">
          for row in sheet.rows {
            <LearnerRow row={row} may_log={@may_log}/>
          }
        </ul>
      </div>
      <LessonPanel sheet={sheet} tonight={@tonight} may_log={@may_log}/>
    </tabs.Panel>
  } else {
    <p class="empty">"The coordinator hasn't added any classes yet."</p>
  }
}

view ClassLabel(sheet: Sheet) {
  live here = sheet.rows.count(row => row.whereabouts is :here(_))

  <span>"{sheet.name} " <span class="badge">"{@here} of {sheet.rows.size}"</span></span>
}

view LearnerRow(row: RegisterRow, may_log: Bool) {
  <li class.away={row.whereabouts is not :here(_)}>
    <Avatar name={row.name}/>
    <div>
      <strong>{row.name}</strong>
      <small class="whereabouts">
        match row.whereabouts {
          :not_arrived => "Not here yet"
          :here(since) => <span class="status success">"Here since {locale.time(since)}"</span>
          :left(at) => "Left at {locale.time(at)}"
        }
      </small>
      if row.is_in_side_room {
        <span class="badges room-mark"><span class="badge in-room">"In the side room"</span></span>
      }
      <GapBadges gaps={row.gaps}/>
    </div>
    if may_log { <DoorButtons row={row}/> }
  </li>
}

// Both buttons keep their places. If one took the other's when a colleague logged the same arrival,
// a tutor who meant to press Arrived would press Left.
view DoorButtons(row: RegisterRow) {
  live is_here = row.whereabouts is :here(_)
  live has_left = row.whereabouts is :left(_)

  <span class="door">
    <button
      aria-label={if @has_left { "{row.name} is back in" } else { "{row.name} arrived" }}
      disabled={@is_here}
      on.click={offer_undo(await Server.register.arrive(row.id, @has_left), "{row.name} is here.")}
    >
      <Icon name={icons.log_in} class="wide-only"/>
      if @has_left { "Back in" } else { "Arrived" }
    </button>
    <button
      aria-label="{row.name} left"
      disabled={not @is_here}
      on.click={offer_undo(await Server.register.leave(row.id), "{row.name} has left.")}
    >
      <Icon name={icons.log_out} class="wide-only"/>
      "Left"
    </button>
  </span>
}

// Only the latest entry is offered, so that toasts don't pile up as a class files in.
action offer_undo(number: Int, message: Text) {
  restart if running

  if await toasts.show_with_button(message, "Undo") { undo(number) }
}

action undo(number: Int) {
  overlap if running

  _ = await Server.corrections.strike_out(number, "Pressed by mistake")
}
