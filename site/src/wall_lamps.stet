// Chooses the lamps that the wall display has room for.
import ../../src/gap_map { ClassColumns, Column, GapMap, Lamp }

// With more than these, the names and titles would be too small to read.
const most_people = 40
const most_topics = 30

fn is_lit(lamp: Lamp) -> Bool { lamp is :gap | :urgent_gap }

// Lit lamps are the last to be left out.
pub fn that_fit(map: GapMap) -> GapMap {
  names = names_to_show(map)
  rows = rows_to_show(map)
  classes = map.classes.map(class => ClassColumns {
    ..class,
    next_row: rows.find_where(it => it == class.next_row),
    columns: class.columns
      .filter(it => names.has(it.name))
      .map(column => Column { name: column.name, lamps: rows.map(it => column.lamps[it]) }),
  })

  GapMap {
    titles: rows.map(it => map.titles[it]),
    classes: classes.filter(it => not it.columns.is_empty()),
  }
}

// The classes take turns, so that a large one doesn't crowd out the rest.
fn names_to_show(map: GapMap) -> List<Text> {
  var queue = List<(Bool, Int, Text)>()
  for class in map.classes {
    for turn, column in class.columns {
      queue.push((not column.lamps.any(is_lit), turn, column.name))
    }
  }

  queue.sort_by(it => (it.0, it.1))
  queue.truncate(most_people)
  queue.map(it => it.2)
}

fn rows_to_show(map: GapMap) -> List<Int> {
  columns = map.classes.flat_map(it => it.columns)
  var rows = List.filled_by(map.titles.size, row => Int(row))
  rows.sort_by(row => not columns.any(it => is_lit(it.lamps[row])))
  rows.truncate(most_topics)
  rows.sorted()
}
