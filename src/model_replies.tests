// What each query should reply, according to the model. Only the replies' types come from the
// server.
import time { Date, TimeOfDay }
import ./attendance { Evening, Note }
import ./board { Board }
import ./gap_map { ClassColumns, Column, GapMap, Lamp }
import ./gaps { Gap, Status }
import ./helpers { Center }
import ./model { Fact, Happening, Model, class_names, people }
import ./model_room
import ./occupancy { Attendee, Occupant, OpenSession }
import ./record { Record, RecordTopic }
import ./register {
  ClassTopic, LastDismissal, Register, RegisterRow, Sheet, VisitTimes, Whereabouts,
}
import ./saved_dismissal { DismissalId }
import ./seating { SessionId }
import ./side_room { Candidate }
import ./suggestions { ClassShare, Suggestion }

fn time_at(minute: Int) -> TimeOfDay { helpers.at(0, minute) }

fn room_of(class: Str) -> Text {
  if class == "Elm" { "Room 1" } else { "Room 2" }
}

fn place_of(model: Model, person: Str) -> Text? {
  model.class_of.get(person).map(class => "{class}, {room_of(class)}")
}

fn members(model: Model, class: Str) -> List<Text> {
  people.filter(it => model.class_of.get(it) == class)
}

fn missed(model: Model, person: Str) -> List<Text> {
  model.titles().filter(it => model.has_gap(person, it))
}

pub fn gaps_of(model: Model, center: Center, person: Str) -> List<Gap> {
  missed(model, person).map(title => Gap {
    topic_id: center.topic[title],
    title,
    is_urgent: model.needs_next(person, title),
  })
}

// ## The board

pub fn board_of(model: Model, center: Center) -> Board {
  here = people.filter(it => model.is_here(it))
  columns = class_names.map(class => columns_of(model, center, class))
  Board {
    evening: model.date,
    time: time_at(model.minute),
    present: here.size,
    enrolled: model.class_of.size,
    open_gaps: here.sum(it => missed(model, it).size),
    closed_gaps: people.sum(person => model.titles().count(it => model.closed_tonight(person, it))),
    suggestions: model.ranking().map(title => suggestion(model, center, title)),
    map: GapMap { titles: model.titles(), classes: columns.filter(it => it.columns.size > 0) },
    session: open_session(model, center),
  }
}

fn suggestion(model: Model, center: Center, title: Str) -> Suggestion {
  shares = class_names.map(class => {
    next = model.next_lesson(class)
    is_needed = next is some(lesson) and model.depends_on(lesson, title)
    ClassShare {
      id: center.class[class],
      name: class,
      room: room_of(class),
      names: model.group(title).filter(it => model.class_of[it] == class),
      needed_for: if is_needed { next } else { none },
    }
  })

  Suggestion {
    topic_id: center.topic[title],
    title,
    size: model.group(title).size,
    is_urgent: model.is_urgent(title),
    shares: shares.filter(it => it.names.size > 0),
  }
}

fn columns_of(model: Model, center: Center, class: Str) -> ClassColumns {
  ClassColumns {
    id: center.class[class],
    name: class,
    next_row: model.titles().find_where(it => it == model.next_lesson(class)),
    columns: members(model, class)
      .filter(it => model.is_here(it))
      .map(name => Column { name, lamps: model.titles().map(title => lamp(model, name, title)) }),
  }
}

fn lamp(model: Model, person: Str, title: Str) -> Lamp {
  if model.closed_tonight(person, title) { return :closed_tonight }
  Lamp.from_name(status(model, person, title).name) else never
}

fn status(model: Model, person: Str, title: Str) -> Status {
  if model.has_gap(person, title) {
    return if model.needs_next(person, title) { :urgent_gap } else { :gap }
  }

  if model.has_had(person, title) { :received } else { :to_come }
}

// ## The register and the side room

pub fn register_of(model: Model, center: Center) -> Register {
  sheets = class_names.map(class => Sheet {
    id: center.class[class],
    name: class,
    rows: members(model, class).map(name => RegisterRow {
      id: center.learner[name],
      name,
      whereabouts: whereabouts(model, name),
      gaps: gaps_of(model, center, name),
      is_in_side_room: model_room.in_room(model).has(name),
      earlier_visits: earlier_visits(model, name),
    }),
    topics: model.titles().map(title => ClassTopic {
      id: center.topic[title],
      title,
      is_covered: model.has_covered(class, title),
      is_next: model.next_lesson(class) == title,
    }),
    has_lesson_tonight: model.facts.any(fact => {
      :teaching(taught) = fact.what else return false
      taught.class == class and fact.date == model.date and not fact.is_struck
    }),
    dismissal: model.last_dismissal_tonight(class).map(at => {
      last = model.dismissals[at]
      LastDismissal {
        id: DismissalId(last.id),
        at: time_at(last.minute),
        is_undone: last.is_undone,
      }
    }),
  })

  Register { evening: model.date, sheets }
}

// Returns a note for each time that someone came or went, however often that was logged.
fn door_notes(model: Model, person: Str, date: Date) -> List<Note> {
  moves = model.moves(person, date)
  var notes = List<Note>()
  for at, move in moves {
    if at > 0 and moves[at - 1].is_arrival == move.is_arrival { continue }
    notes.push(note_on(:move(move)))
  }

  notes
}

fn note_on(what: Happening) -> Note {
  match what {
    :move(move) if move.is_arrival => :arrived(time_at(move.minute))
    :move(move) => :left(time_at(move.minute))
    :teaching(taught) if taught.class is none => :catch_up(taught.title)
    :teaching(taught) => :lesson(taught.title)
  }
}

fn whereabouts(model: Model, person: Str) -> Whereabouts {
  match door_notes(model, person, model.date).last() {
    some(:arrived(at)) => :here(at)
    some(:left(at)) => :left(at)
    else => :not_arrived
  }
}

pub fn candidates(model: Model, center: Center, title: Str) -> List<Candidate> {
  people.filter(it => model.has_gap(it, title)).map(name => Candidate {
    id: center.learner[name],
    name,
    place: place_of(model, name) else never,
    is_here: model.is_here(name),
    groundwork: missed(model, name).filter(it => model.depends_on(title, it)),
  })
}

fn open_session(model: Model, center: Center) -> OpenSession? {
  session = try model.room.open
  OpenSession {
    id: SessionId(session.id),
    topic_id: center.topic[session.title],
    title: session.title,
    starter: "tina",
    evening: session.date,
    started_at: time_at(session.minute),
    is_running: session.date == model.date,
    seats: model.room.seats,
    occupants: model_room.in_room(model).map(name => Occupant { id: center.learner[name], name }),
  }
}

fn earlier_visits(model: Model, person: Str) -> List<VisitTimes> {
  var sessions = copy model.room.ended
  if model.room.open is some(session) { sessions.push(session) }
  spells = sessions.filter(it => it.date == model.date).flat_map(it => it.spells)
  spells
    .filter(it => it.person == person and it.until is not none)
    .map(it => VisitTimes { from: time_at(it.from), until: time_at(it.until else never) })
}

pub fn attendees(model: Model, center: Center) -> List<Attendee> {
  model_room.listed(model).map(name => Attendee {
    id: center.learner[name],
    name,
    whereabouts: if model_room.in_room(model).has(name) {
      :in_room
    } else if model_room.went_home(model, name) {
      :went_home
    } else {
      :taken_out
    },
  })
}

// ## A learner's record

pub fn record_of(model: Model, person: Str) -> Record {
  dates = Set.of((model.facts + model.former).map(it => it.date))
  evenings = dates.into_list().sorted().reversed().map(date => evening_of(model, person, date))
  Record {
    name: person,
    class: place_of(model, person),
    next_lesson: if model.class_of.get(person) is some(class) {
      model.next_lesson(class)
    } else {
      none
    },
    topics: model.titles()
      .map(title => RecordTopic { title, summary: "", status: status(model, person, title) }),
    evenings: evenings.filter(it => it.notes.size > 0 or it.taken_back.size > 0),
  }
}

fn evening_of(model: Model, person: Str, date: Date) -> Evening {
  ever_said = (model.facts + model.former).filter(it => it.date == date).sorted_by(it => it.number)
  still_said = ever_said.filter(it => model.counts(it))
  true_notes = notes_about(person, still_said)

  var notes =
    door_notes(model, person, date) + true_notes.filter(it => it is :lesson(_) | :catch_up(_))
  for fact in still_said {
    :teaching(taught) = fact.what else continue
    is_their_class = taught.class is some(class) and model.was_in(person, class, date)
    is_noted = [Note.lesson(taught.title), :catch_up(taught.title), :missed(taught.title)].any(
      it => notes.has(it)
    )
    if is_their_class and not is_noted { notes.push(:missed(taught.title)) }
  }

  taken_back = notes_about(person, ever_said).filter(it => not true_notes.has(it))
  Evening { date, was_here: true_notes.size > 0, notes, taken_back }
}

fn notes_about(person: Str, facts: [Fact]) -> List<Note> {
  var notes = List<Note>()
  for fact in facts {
    is_theirs = match fact.what {
      :move(move) => move.person == person
      :teaching(taught) => taught.people.has(person)
    }

    if is_theirs and not notes.has(note_on(fact.what)) { notes.push(note_on(fact.what)) }
  }

  notes
}
