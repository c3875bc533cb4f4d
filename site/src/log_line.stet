// How an entry in the log reads.
import locale
import ../../src/log_lines { Line }

pub view LineText(line: Line) {
  live what = if line.time is some(at) { "{line.what} at {locale.time(at)}" } else { line.what }

  <div class="line" class.void={line.is_strike_out or line.replaced_by is not none}>
    <strong class="what">{@what}</strong>
    if not line.taught_to.is_empty() { <small class="taught-to">{line.taught_to}</small> }
    if line.replaces is some(older) {
      <small class="note">
        if line.is_strike_out { "Strikes out " } else { "Corrects " }
        <a href="/log/{older}">"entry {older}"</a>
        ": {line.reason}"
      </small>
    }
    if line.replaced_by is some(newer) {
      <small class="note">"Replaced by " <a href="/log/{newer}">"entry {newer}"</a></small>
    }
  </div>
}

// This gives the date only for an entry that was logged after its evening.
pub view Byline(line: Line) {
  <span class="byline">
    "{line.author}, "
    if line.logged_on != line.evening { "{locale.date(line.logged_on, :month_and_day)}, " }
    {locale.time(line.logged_at)}
  </span>
}
