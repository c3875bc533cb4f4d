// Reading the log.
import time { Date }
import server/backend { Now, User }
import ./access { StaffPass }
import ./center_clock { CenterClock }
import ./corrections { MovementFacts, TeachingFacts }
import ./entries { Entry, Movement, Teaching }
import ./log_lines { Line }
import ./state { State }

// `earlier` and `later` are the nearest evenings that are worth turning to.
pub data LogPage { evening: Date, earlier: Date?, later: Date?, lines: List<Line> }

// Gives one evening's entries, newest first. With no date, that's tonight.
export query page(user: User, db: State, now: Now, date: Date? = none) -> LogPage {
  pass = access.staff_pass(user, :volunteer)
  clock = db.clock()
  tonight = clock.evening_of(now)
  evening = date else tonight
  (earlier, later) = access.evenings_around(db, pass, evening)
  LogPage {
    evening,
    earlier,
    later: if later is none and evening < tonight { tonight } else { later },
    lines: access.entries_on(db, pass, evening).reversed().map(it => Line(db, pass, clock, it)),
  }
}

// What an entry says, for a correction to start from.
pub type Facts = movement(MovementFacts) | teaching(TeachingFacts)

// `versions` has the original and then each correction, and one of them is this entry.
pub data EntryHistory { line: Line, versions: List<Line>, facts: Facts }

export query history(user: User, db: State, number: Int) -> EntryHistory {
  pass = access.staff_pass(user, :volunteer)
  (clock, entry) = (db.clock(), access.entry(db, pass, number))
  EntryHistory {
    line: Line(db, pass, clock, entry),
    versions: versions_of(db, pass, entry).map(it => Line(db, pass, clock, it)),
    facts: facts_of(clock, entry),
  }
}

pub fn versions_of(db: State, pass: StaffPass, entry: Entry) -> List<Entry> {
  var versions: List<Entry> = [entry]
  while versions.first()?.replaces() is some(older) {
    versions.insert(0, access.entry(db, pass, older))
  }

  while db.replacement_of(versions[versions.size - 1].number) is some(newer) {
    versions.push(access.entry(db, pass, newer))
  }

  versions
}

fn facts_of(clock: CenterClock, entry: Entry) -> Facts {
  match entry.event {
    :movement(Movement { learner_id, direction, at }) =>
      :movement(MovementFacts { learner_id, direction, time: clock.time_of(at) })
    :teaching(Teaching { topic_id, class_id, learner_ids }) =>
      :teaching(TeachingFacts { evening: entry.evening, topic_id, class_id, learner_ids })
  }
}
