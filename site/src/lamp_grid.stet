// The board's picture of who has missed what. A lit lamp is a gap.
import ../../src/gap_map { ClassColumns, GapMap, Lamp }
import ./text_width

table meaning(lamp: Lamp) -> Str {
  :urgent_gap     => "Missed, and needed next"
  :gap            => "Missed"
  :closed_tonight => "Caught up tonight"
  :received       => "Has had it"
  :to_come        => "Still to come"
}

// The panel is about this many lamps wide, and the topics' titles take up some of that.
const panel_width = 30
const titles_width = 8

// The wall's sizes are in em, and each names the rule in lamp_grid.css or the words that it
// follows.
const widest_gutter = 0.9          // the width of `.gutter`
const room_for_gutters = 6.0       // all of them together, which many classes have to share
const room_for_class_names = 24.0  // likewise, for `.class-name`
const least_lamp_width = 1.25      // what `--people` is multiplied by, in the font-size of `table`
const corner_width = 9.0           // "Who missed what", in `.corner`
const short_mark_width = 2.3       // "Next", in `.next`
const long_mark_width = 4.8        // "Next lesson", in `.next`

// The mark for the next lesson spans its class's lamps.
fn has_short_mark(class: ClassColumns) -> Bool { class.columns.size < 3 }

fn gutter_width(map: GapMap) -> F64 { min(widest_gutter, room_for_gutters / F64(map.classes.size)) }

// On the wall, this much of a class's name shows even if it's wider than the class's lamps.
fn name_width(class: ClassColumns, map: GapMap) -> F64 {
  min(text_width.bold(class.name), room_for_class_names / F64(map.classes.size))
}

// Returns the width that the grid needs besides its lamps. A small class is as wide as its name, or
// as its mark for the next lesson.
fn margin_width(map: GapMap) -> F64 {
  var width = corner_width
  for title in map.titles { width = max(width, text_width.bold(title)) }
  for class in map.classes {
    mark_width = if has_short_mark(class) { short_mark_width } else { long_mark_width }
    least = max(name_width(class, map), mark_width)
    width += gutter_width(map) + max(0.0, least - least_lamp_width * F64(class.columns.size))
  }

  width
}

// `present` and `topics` count all of those, though the wall's `map` may have fewer.
pub view LampGrid(map: GapMap, present: Int, topics: Int) {
  // The grid shrinks on a busy night. On the wall, the style sheet fits it to its panel instead.
  live people = map.classes.sum(class => class.columns.size)
  live percent = min(100, 100 * panel_width / (titles_width + @people))

  <section class="board-panel map">
    <div
      class="scroller"
      style.--shrunk="{@percent}%"
      style.--people="{@people}"
      style.--rows="{map.titles.size}"
      style.--margin="{margin_width(map)}"
      style.--wall-gutter="{gutter_width(map)}em"
      tabindex="0"
      role="group"
      aria-label="Who missed what"
    >
      <table>
        <thead>
          <tr>
            <th rowspan="2" class="corner"><h2 class="eyebrow">"Who missed what"</h2></th>
            for class in map.classes {
              <td class="gutter" rowspan="2"></td>
              <th class="class-name" scope="colgroup" colspan={class.columns.size}>
                <span style.--wall-width="{name_width(class, map)}em">{class.name}</span>
              </th>
            }
          </tr>
          <tr>
            for class in map.classes {
              for column in class.columns key column.name {
                <th class="person" scope="col"><span>{column.name}</span></th>
              }
            }
          </tr>
        </thead>
        <tbody>
          for row, title in map.titles key title {
            <tr>
              <th scope="row">{title}</th>
              for class in map.classes { <ClassLamps class={class} row={row}/> }
            </tr>
          }
        </tbody>
      </table>
    </div>
    if @people < present or map.titles.size < topics {
      <p class="no-room">
        "No room for every lamp: "
        if @people < present {
          <em class="people-left-out">
            "{(present - @people).with_noun("person", "people")} left out"
          </em>
          if map.titles.size < topics { ", and " }
        }
        if map.titles.size < topics {
          <em class="topics-left-out">
            "{(topics - map.titles.size).with_noun("topic", "topics")} left out"
          </em>
        }
      </p>
    }
    <ul class="legend">
      for lamp in Lamp.all {
        <li><span class="lamp lamp-{lamp.name}"></span>{meaning(lamp)}</li>
      }
    </ul>
  </section>
}

view ClassLamps(class: ClassColumns, row: Int) {
  <td class="gutter"></td>
  if class.next_row == row {
    <td class="cell" colspan={class.columns.size}>
      <span class="next">
        if has_short_mark(class) { "Next" } else { "Next lesson" }
      </span>
    </td>
  } else {
    for column in class.columns key column.name {
      lamp = column.lamps.get(row) else continue
      <td class="cell">
        <span class="lamp lamp-{lamp.name}"><span class="sr-only">{meaning(lamp)}</span></span>
      </td>
    }
  }
}
