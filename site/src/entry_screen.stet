// One entry, with its earlier and later versions, and the forms that correct it.
import locale
import router
import ../../src/log_lines { Line }
import ../../src/logbook
import ./correction_forms { MovementForm, StrikeOutForm, TeachingForm }
import ./layout { Screen }
import ./log_line { Byline, LineText }

view EntryScreen(number: Int) at "/log/{number}" in Screen {
  live shown = await Server.logbook.history(number)
  live line = @shown.line

  <title>"Entry {number}"</title>
  <header>
    <hgroup><h1>"Entry {number}"</h1><p>{locale.date(@line.evening, :full)}</p></hgroup>
    <a class="button" href="/log?date={@line.evening}">"Back to the log"</a>
  </header>
  <div class="columns" style.align-items="start">
    <Versions versions={@shown.versions}/>
    <div class="stack">
      if @line.replaced_by is some(newer) {
        <p class="alert">
          <span>
            "This entry has been corrected, and no longer counts. "
            <a href="/log/{newer}">"Go to entry {newer}"</a>
          </span>
        </p>
      } else if not @line.may_correct {
        <p class="alert">"If this entry is wrong, ask a tutor to correct it."</p>
      } else {
        <div class="card stack">
          <h2>
            if @line.is_strike_out { "Put it back" } else { "Correct it" }
          </h2>
          match @shown.facts {
            :movement(facts) => <MovementForm
              number={number}
              logged={facts}
              on.save={router.replace("/log/{value}")}
            />
            :teaching(facts) => <TeachingForm
              number={number}
              logged={facts}
              on.save={router.replace("/log/{value}")}
            />
          }
        </div>
        if not @line.is_strike_out {
          <StrikeOutForm number={number} on.save={router.replace("/log/{value}")}/>
        }
      }
    </div>
  </div>
}

view Versions(versions: [Line]) {
  <div class="card stack">
    <h2>"What the log says"</h2>
    <ol class="list">
      for version in versions {
        <li>
          <div>
            <LineText line={version}/>
            <small>"Entry {version.number}, logged by " <Byline line={version}/></small>
          </div>
        </li>
      }
    </ol>
    <small class="muted">"Every version stays in the log, and only the last one counts."</small>
  </div>
}
