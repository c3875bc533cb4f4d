// The side room in the plain model, written from NOTES.md.
import time { Date }
import ./model { Model, people }

// Times are minutes from midnight. `turn` orders its beginning among that minute's moves, and
// `fact_count` is how many facts there were as it ended.
pub data Spell {
  person: Text,
  from: Int,
  turn: Int,
  until: Int? = none,
  walked_out: Bool = false,
  fact_count: Int = 0,
}

pub data Session { id: Int, title: Text, date: Date, minute: Int, spells: List<Spell> = [] }
pub data Room { seats: Int = 6, open: Session? = none, ended: List<Session> = [] }

pub fn in_room(model: Model) -> List<Text> {
  session = model.room.open else return []
  if session.date != model.date { return [] }
  session.spells.filter(it => it.until is none).map(it => it.person)
}

pub fn may_take(model: Model, title: Str, group: [Text]) -> Bool {
  group.all(it => model.group(title).has(it) and not in_room(model).has(it))
    and group.all(person => group.count(it => it == person) == 1)
    and in_room(model).size + group.size <= model.room.seats
}

pub fn seat(edit model: Model, person: Str) {
  spell = Spell { person, from: model.minute, turn: model.entry_count }
  if edit model.room.open is some(session) { session.spells.push(spell) }
}

pub fn unseat(edit model: Model, person: Str) {
  (minute, walked_out) = (model.minute, model.last_moved_in(person) == false)
  fact_count = model.facts.size
  if edit model.room.open is some(session) {
    for edit spell in session.spells {
      if spell.person == person and spell.until is none {
        spell = Spell { ..spell, until: minute, walked_out, fact_count }
      }
    }
  }
}

pub fn end(edit model: Model) {
  for person in in_room(model) { unseat(edit model, person) }
  model.room.ended.push(model.room.open.take() else never)
}

// Returns the people here who missed a topic, in the order that they get seats.
pub fn queue(model: Model, title: Str) -> List<Text> {
  by_arrival = model.group(title).sorted_by(person => {
    first = model.moves(person, model.date)[0]
    number = model.facts.first_where(
      it => not it.is_struck and it.date == model.date and it.what == :move(first)
    )?.number
    (first.minute, first.turn, number else never)
  })

  by_arrival.filter(it => model.needs_next(it, title))
    + by_arrival.filter(it => not model.needs_next(it, title))
}

pub fn first_picks(model: Model, title: Str) -> List<Text> {
  var picks = List<Text>()
  for person in queue(model, title) {
    is_ready =
      not model.titles().any(it => model.depends_on(title, it) and model.has_gap(person, it))
    if is_ready and picks.size < model.room.seats { picks.push(person) }
  }

  picks
}

// Returns those whom Finish lists, in the order of their names.
pub fn listed(model: Model) -> List<Text> {
  session = model.room.open else return []
  people.filter(
    person => model.class_of.has(person) and session.spells.any(it => it.person == person)
  )
}

pub fn went_home(model: Model, person: Str) -> Bool {
  session = model.room.open else never
  spell = session.spells.last_where(it => it.person == person) else never
  moves = model.moves(person, session.date)
  if spell.until is none { return session.date != model.date and moves.size > 0 }
  spell.walked_out and model.facts[..spell.fact_count].any(fact => {
    :move(it) = fact.what else return false
    is_their_departure = it.person == person and not it.is_arrival and fact.date == session.date
    is_their_departure and model.counts(fact) and (it.minute, it.turn) >= (spell.from, spell.turn)
  })
}
