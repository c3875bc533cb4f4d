// Each person has had every topic, apart from the one that `missed` gives for them.
fn class_of(name: Str, size: Int, topics: Int, missed: fn(Int) -> Int?) -> ClassColumns {
  ClassColumns {
    id: 1,
    name,
    next_row: topics - 1,
    columns: List.filled_by(size, person => Column {
      name: "{name} {person}",
      lamps: List.filled_by(topics, row => if missed(person) == row {
        Lamp.gap
      } else {
        :received
      }),
    }),
  }
}

fn map_of(topics: Int, classes: [ClassColumns]) -> GapMap {
  GapMap { titles: List.filled_by(topics, row => "{row}"), classes }
}

type People = Int where 1 <= it <= 40
type Topics = Int where 1 <= it <= 30

test "up to 40 people and 30 topics are shown just as they are" (people: People, topics: Topics) {
  map = map_of(topics, [class_of("Ash", people, topics, person => person * 7 % 30)])
  expect that_fit(map) == map
}

test "people with a gap are kept first, and then each class has its share" {
  large = class_of("Ash", 60, 5, person => if person == 59 { 0 } else { none })
  shown = that_fit(map_of(5, [large, class_of("Elm", 5, 5, _ => none)]))
  expect shown.classes.map(it => it.columns.size) == [35, 5]
  expect shown.classes[0].columns.last()?.name == "Ash 59"
}

test "a late topic that someone has missed keeps its row, its lamp and its mark" {
  shown = that_fit(map_of(50, [class_of("Ash", 2, 50, person => [45, 49][person])]))
  expect shown.titles.size == 30 and shown.titles[27..] == ["27", "45", "49"]
  expect shown.classes[0].columns.map(it => it.lamps.find(:gap)) == [some(28), some(29)]
  expect shown.classes[0].next_row == 29
  expect that_fit(map_of(50, [class_of("Ash", 2, 50, _ => none)])).classes[0].next_row is none
}
