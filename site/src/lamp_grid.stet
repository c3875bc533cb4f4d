// The board's picture of who has missed what. A lit lamp is a gap.
import ../../src/gap_map { ClassColumns, GapMap, Lamp }

table meaning(lamp: Lamp) -> Str {
  :urgent_gap     => "Missed, and needed next"
  :gap            => "Missed"
  :closed_tonight => "Caught up tonight"
  :received       => "Has had it"
  :to_come        => "Still to come"
}

// The panel is about this many lamps wide, and the topics' titles take up some of that.
const panel_width = 30
const titles_width = 8

pub view LampGrid(map: GapMap) {
  // The grid shrinks on a busy night, since nobody scrolls a screen on the wall.
  live people = map.classes.sum(class => class.columns.size)
  live percent = min(100, 100 * panel_width / (titles_width + @people))

  <section class="board-panel map">
    <div
      class="scroller"
      style.font-size="max(10px, {@percent}%)"
      tabindex="0"
      role="group"
      aria-label="Who missed what"
    >
      <table>
        <thead>
          <tr>
            <th rowspan="2" class="corner"><h2 class="eyebrow">"Who missed what"</h2></th>
            for class in map.classes {
              <td class="gutter" rowspan="2"></td>
              <th class="class-name" scope="colgroup" colspan={class.columns.size}>{class.name}</th>
            }
          </tr>
          <tr>
            for class in map.classes {
              for column in class.columns key column.name {
                <th class="person" scope="col"><span>{column.name}</span></th>
              }
            }
          </tr>
        </thead>
        <tbody>
          for row, title in map.titles key title {
            <tr>
              <th scope="row">{title}</th>
              for class in map.classes { <ClassLamps class={class} row={row}/> }
            </tr>
          }
        </tbody>
      </table>
    </div>
    <ul class="legend">
      for lamp in Lamp.all {
        <li><span class="lamp lamp-{lamp.name}"></span>{meaning(lamp)}</li>
      }
    </ul>
  </section>
}

view ClassLamps(class: ClassColumns, row: Int) {
  <td class="gutter"></td>
  if class.next_row == row {
    <td class="cell" colspan={class.columns.size}>
      <span class="next">
        if class.columns.size < 3 { "Next" } else { "Next lesson" }
      </span>
    </td>
  } else {
    for column in class.columns key column.name {
      lamp = column.lamps.get(row) else continue
      <td class="cell">
        <span class="lamp lamp-{lamp.name}"><span class="sr-only">{meaning(lamp)}</span></span>
      </td>
    }
  }
}
