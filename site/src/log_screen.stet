// The log, one evening at a time.
import icons { Icon }
import locale
import time { Date }
import extra/data_table { DataTable }
import ../../src/logbook
import ./layout { Screen }
import ./log_line { Byline, LineText }

view LogScreen(edit date: Date? = none) at "/log" in Screen {
  live shown = await Server.logbook.page(@date)
  live columns = [
    data_table.column("what", "What happened", cell_class: "wrap", also_shows: [
      "taught_to", "reason",
    ]),
    data_table.column("kind", "Kind", filter: true, cell_class: "wide-only"),
    data_table.column("number", "Entry"),
    data_table.column("author", "Logged by"),
    data_table.actions_column("Actions", width: 96),
  ]
  live table = data_table.table(@shown.lines, line => "{line.number}", @columns)

  <title>"Log"</title>
  <header>
    <hgroup><h1>"Log"</h1><p>{locale.date(@shown.evening, :full)}</p></hgroup>
    <button disabled={@shown.earlier is none} on.click={@date = @shown.earlier}>
      <Icon name={icons.chevron_left}/>"Earlier"
    </button>
    <button disabled={@shown.later is none} on.click={@date = @shown.later}>
      "Later"<Icon name={icons.chevron_right}/>
    </button>
  </header>
  <DataTable table={@table} label="Entries" empty="Nothing has been logged for this evening.">
    view cell(line, field) {
      match field {
        "what" => <LineText line={line}/>
        "author" => <Byline line={line}/>
        "actions" => if line.may_correct {
          <a href="/log/{line.number}" aria-label="Correct entry {line.number}">"Correct"</a>
        }
        else => "{@table.cell_text(line, field)}"
      }
    }
  </DataTable>
}
