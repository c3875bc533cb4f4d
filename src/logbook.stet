// Reading the log.
import time { Date }
import server/backend { Now, User }
import ./access
import ./log_lines { Line }
import ./state { State }

// `earlier` and `later` are the nearest evenings that are worth turning to.
pub data LogPage { evening: Date, earlier: Date?, later: Date?, lines: List<Line> }

// Gives one evening's entries, newest first. With no date, that's tonight.
export query page(user: User, db: State, now: Now, date: Date? = none) -> LogPage {
  pass = access.staff_pass(user, :volunteer)
  clock = db.clock()
  tonight = clock.evening_of(now)
  evening = date else tonight
  (earlier, later) = access.evenings_around(db, pass, evening)
  LogPage {
    evening,
    earlier,
    later: if later is none and evening < tonight { tonight } else { later },
    lines: access.entries_on(db, pass, evening).reversed().map(it => Line(db, pass, clock, it)),
  }
}
