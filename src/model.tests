// A slow, plain model of the center, written from SPEC.md and NOTES.md. It shares no code with the
// server. It goes by names, and a correction edits a fact in place.
import time { Date }
import ./model_room { Room }

pub const people: List<Text> = ["Ann", "Bo", "Cy", "Di", "Ed"]
pub const class_names: List<Text> = ["Elm", "Oak"]

pub data Subject { title: Text, needs: List<Text> = [] }

// `minute` counts from midnight, and `turn` orders the moves within a minute.
pub data Move { person: Text, is_arrival: Bool, minute: Int, turn: Int }

// It's a lesson if it has a class, and otherwise a catch-up.
pub data Teaching { class: Text?, title: Text, people: List<Text> }

pub type Happening = move(Move) | teaching(Teaching)

// `number` is that of the newest entry about this fact.
pub data Fact { number: Int, date: Date, what: Happening, is_struck: Bool = false }

// Someone was added to a class, moved to it or brought back. With none, they were withdrawn.
pub data Enrollment { person: Text, class: Text?, date: Date }

// `numbers` are those of the facts that it added, until they're corrected.
pub data Dismissed {
  id: Int,
  class: Text,
  date: Date,
  minute: Int,
  numbers: List<Int>,
  is_undone: Bool = false,
}

const first_date = Date { year: 2027, month: 3, day: 1 }

fn first_class(person: Str) -> Text {
  if person < "Di" { "Elm" } else { "Oak" }
}

// It starts as `helpers.small_center` does.
pub data Model {
  date: Date = first_date,
  minute: Int = 9 * 60,
  course: List<Subject> = [
    Subject { title: "Money" },
    Subject { title: "Division" },
    Subject { title: "Time" },
    Subject { title: "Fractions", needs: ["Division"] },
    Subject { title: "Percentages", needs: ["Fractions"] },
  ],
  class_of: Map<Text, Text> = Map.of(people, it => (it, first_class(it))),
  enrollments: List<Enrollment> =
    people.map(it => Enrollment { person: it, class: first_class(it), date: first_date }),
  plans: Map<Text, Text> = Map(),
  facts: List<Fact> = [],
  former: List<Fact> = [],  // what each fact said before it was corrected
  entry_count: Int = 0,
  room: Room = Room {},
  dismissals: List<Dismissed> = [],
}

pub fn Model.titles(self) -> List<Text> { @course.map(it => it.title) }

pub fn Model.was_in(self, person: Str, class: Str, date: Date) -> Bool {
  @enrollments.last_where(it => it.person == person and it.date <= date)?.class == class
}

// Returns a person's moves on one date, in the order that they happened. Nothing counts until their
// first arrival.
pub fn Model.moves(self, person: Str, date: Date) -> List<Move> {
  var found = List<Move>()
  for fact in @facts.sorted_by(it => it.number) {
    if fact.is_struck or fact.date != date { continue }
    if fact.what is :move(move) and move.person == person { found.push(move) }
  }

  found.sort_by(it => (it.minute, it.turn))
  found[(found.find_where(it => it.is_arrival) else return [])..]
}

pub fn Model.counts(self, fact: Fact) -> Bool {
  if fact.is_struck or not @facts.has(fact) { return false }
  :move(move) = fact.what else return true
  @moves(move.person, fact.date).has(move)
}

// It's none if they haven't come tonight.
pub fn Model.last_moved_in(self, person: Str) -> Bool? { @moves(person, @date).last()?.is_arrival }

pub fn Model.is_here(self, person: Str) -> Bool {
  @class_of.has(person) and @last_moved_in(person) == true
}

// Returns its position among the dismissals.
pub fn Model.last_dismissal_tonight(self, class: Str) -> Int? {
  @dismissals.find_last_where(it => it.class == class and it.date == @date)
}

fn Model.any_teaching(self, title: Str, fits: fn(Teaching) -> Bool) -> Bool {
  @facts.any(
    it => not it.is_struck
      and it.what is :teaching(taught)
      and taught.title == title
      and fits(taught)
  )
}

pub fn Model.has_covered(self, class: Str, title: Str) -> Bool {
  @any_teaching(title, it => it.class == class)
}

pub fn Model.has_had(self, person: Str, title: Str) -> Bool {
  @any_teaching(title, it => it.people.has(person))
}

pub fn Model.has_gap(self, person: Str, title: Str) -> Bool {
  @class_of.get(person) is some(class)
    and @has_covered(class, title)
    and not @has_had(person, title)
}

// Whether this would be a gap, but for tonight's catch-ups.
pub fn Model.closed_tonight(self, person: Str, title: Str) -> Bool {
  others = @facts.filter(
    it => not (it.date == @date and it.what is :teaching(taught) and taught.class is none)
  )
  unhelped = Model { class_of: @class_of, facts: others }
  unhelped.has_gap(person, title) and not @has_gap(person, title)
}

pub fn Model.next_lesson(self, class: Str) -> Text? {
  if @plans.get(class) is some(chosen) and not @has_covered(class, chosen) { return chosen }
  @titles().first_where(it => not @has_covered(class, it))
}

pub fn Model.depends_on(self, lesson: Str, title: Str) -> Bool {
  subject = @course.first_where(it => it.title == lesson) else never
  subject.needs.any(it => it == title or @depends_on(it, title))
}

pub fn Model.needs_next(self, person: Str, title: Str) -> Bool {
  @next_lesson(@class_of[person]) is some(next) and @depends_on(next, title)
}

pub fn Model.group(self, title: Str) -> List<Text> {
  people.filter(it => @is_here(it) and @has_gap(it, title))
}

pub fn Model.is_urgent(self, title: Str) -> Bool { @group(title).any(it => @needs_next(it, title)) }

pub fn Model.ranking(self) -> List<Text> {
  var ranked = List<Text>()
  for is_urgent in [true, false] {
    for size in reverse 1..=people.size {
      ranked += @titles().filter(it => @group(it).size == size and @is_urgent(it) == is_urgent)
    }
  }

  ranked
}
