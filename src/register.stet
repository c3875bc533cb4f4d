// Tonight's register, in which tutors log who has arrived and who has left.
import calls
import time { Date, TimeOfDay }
import server/backend { Now, Tx, User }
import ./access { StaffPass }
import ./building
import ./center_clock { CenterClock }
import ./course { TopicId }
import ./entries { Direction, Movement }
import ./gaps { Gap, Progress }
import ./occupancy
import ./presence
import ./roll { ClassId, LearnerId }
import ./saved_dismissal { DismissalId }
import ./seating { Visit }
import ./state { State }
import ./whole_log

pub type Whereabouts = not_arrived | here(since: TimeOfDay) | left(at: TimeOfDay)

pub data VisitTimes { from: TimeOfDay, until: TimeOfDay }

// `earlier_visits` has the spells in the side room tonight that are over.
pub data RegisterRow {
  key id: LearnerId,
  name: Text,
  whereabouts: Whereabouts,
  gaps: List<Gap>,
  is_in_side_room: Bool,
  earlier_visits: List<VisitTimes>,
}

pub data ClassTopic { key id: TopicId, title: Text, is_covered: Bool, is_next: Bool }
pub data LastDismissal { id: DismissalId, at: TimeOfDay, is_undone: Bool }

pub data Sheet {
  key id: ClassId,
  name: Text,
  rows: List<RegisterRow>,
  topics: List<ClassTopic>,
  has_lesson_tonight: Bool,
  dismissal: LastDismissal?,
}

pub data Register { evening: Date, sheets: List<Sheet> }

export query tonight(user: User, db: State, now: Now) -> Register {
  claim if succeeds and db.is_valid() {
    every sheet in result.sheets {
      every row in sheet.rows {
        if row.is_in_side_room { whole_log.is_in_building(db, now, row.id) }
      }
    }
  }

  pass = access.staff_pass(user, :volunteer)
  clock = db.clock()
  evening = clock.evening_of(now)
  movements = building.movements_tonight(db, pass, now)
  learners = access.learners(db, pass)
  progress = access.progress(db, pass)
  in_room = occupancy.in_room(db, pass, now)
  visits = access.sessions_tonight(db, pass, now).flat_map(it => it.visits)
  logged = access.standing_on(db, pass, evening)
  sheets = access.classes(db, pass).map(class => Sheet {
    id: class.id,
    name: class.name,
    rows: learners.filter(it => it.class_id == class.id).map(learner => RegisterRow {
      id: learner.id,
      name: learner.name,
      whereabouts: whereabouts(clock, movements, learner.id),
      gaps: progress.gaps_of(learner),
      is_in_side_room: in_room.has(learner),
      earlier_visits: earlier_visits(clock, visits, learner.id),
    }),
    topics: class_topics(progress, class.id),
    has_lesson_tonight: logged.any(
      it => it.event is :teaching(taught) and taught.class_id == class.id
    ),
    dismissal: access.dismissal_tonight(db, pass, now, class.id)
      .map(it => LastDismissal { id: it.id, at: clock.time_of(it.at), is_undone: it.is_undone }),
  })

  Register { evening, sheets }
}

fn class_topics(progress: Progress, class_id: ClassId) -> List<ClassTopic> {
  next_id = progress.next_lesson(class_id)?.id
  progress.topics.map(topic => ClassTopic {
    id: topic.id,
    title: topic.title,
    is_covered: progress.has_covered(class_id, topic.id),
    is_next: topic.id == next_id,
  })
}

fn whereabouts(clock: CenterClock, movements: [Movement], id: LearnerId) -> Whereabouts {
  moves = presence.comings_and_goings(movements, id)
  last = moves.last() else return :not_arrived
  match last.direction {
    :arrived => :here(clock.time_of(last.at))
    :left => :left(clock.time_of(last.at))
  }
}

fn earlier_visits(clock: CenterClock, visits: [Visit], id: LearnerId) -> List<VisitTimes> {
  visits.filter(it => it.learner_id == id).filter_map(visit => {
    some(VisitTimes { from: clock.time_of(visit.from), until: clock.time_of(try visit.until) })
  })
}

// An arrival that another tutor has logged already is saved too. It counts for nothing more, but if
// the first entry is struck out as a slip, the second still shows that the learner was seen.
//
// `is_back` says that the tutor's screen showed the learner as having left. Without it, a screen
// that's out of date could put someone who has gone home back in the building.
export mutation arrive(
  user: User,
  edit db: State,
  edit tx: Tx,
  id: LearnerId,
  is_back: Bool = false,
) -> Int {
  pass = access.staff_pass(user, :tutor)
  learner = access.learner(db, pass, id)
  if learner.class_id is none {
    fail calls.invalid("{learner.name} has withdrawn from the course.")
  }

  if building.last_direction(db, pass, tx.now, id) == :left and not is_back {
    fail calls.invalid("{learner.name} has already come and gone. If they're back, press Back in.")
  }

  log_movement(edit db, tx, id, :arrived)
}

export mutation leave(user: User, edit db: State, edit tx: Tx, id: LearnerId) -> Int {
  pass = access.staff_pass(user, :tutor)
  learner = access.learner(db, pass, id)
  if building.last_direction(db, pass, tx.now, id) is none {
    fail calls.invalid("Nobody has logged {learner.name} arriving tonight.")
  }

  log_movement(edit db, tx, id, :left)
}

fn log_movement(edit db: State, tx: Tx, learner_id: LearnerId, direction: Direction) -> Int {
  moved = Movement { learner_id, direction, at: tx.now }
  db.append(tx, db.clock().evening_of(tx.now), :movement(moved))
}
