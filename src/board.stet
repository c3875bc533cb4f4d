// The live picture of tonight's gaps.
import time { Date, TimeOfDay }
import server/backend { Now, User }
import ./access { StaffPass }
import ./building
import ./entries
import ./gap_map { GapMap }
import ./gaps { Progress }
import ./occupancy { OpenSession }
import ./roles { Role }
import ./roll { Class, Learner }
import ./state { State }
import ./suggestions { Suggestion }
import ./whole_log

// `open_gaps` counts only those of people who are here. `closed_gaps` counts all that tonight's
// catch-ups have closed, even for people who have since gone home.
pub data Board {
  evening: Date,
  time: TimeOfDay,
  present: Int,
  enrolled: Int,
  open_gaps: Int,
  closed_gaps: Int,
  suggestions: List<Suggestion>,
  map: GapMap,
  session: OpenSession?,
}

export query tonight(user: User, db: State, now: Now) -> Board {
  claim succeeds == (user.role >= Role.volunteer.rank())

  // What's sent is the board for this moment, with nothing changed on the way.
  claim if succeeds { Board.new(db: db, now: now) returned result }

  Board(db, access.staff_pass(user, :volunteer), now)
}

fn Board.new(db: State, pass: StaffPass, now: Moment) -> Board {
  // The board is the ranking of everyone who is here, by all that the log says.
  spec in_building = building.who_is_here(db, pass, now, access.learners(db, pass))
  claim result.present == in_building.size
  claim result.suggestions
    == suggestions.for_tonight(access.progress(db, pass), access.classes(db, pass), in_building)

  // Nobody is called to the side room who has gone home, or who has already had the topic.
  claim if db.is_valid() {
    every it in result.suggestions { calls_nobody_in_vain(db, now, it) }
  }

  claim if db.is_valid() { occupancy.shows_nobody_absent(db, now, result.session) }

  clock = db.clock()
  evening = clock.evening_of(now)
  (classes, learners) = (access.classes(db, pass), access.learners(db, pass))
  here = building.who_is_here(db, pass, now, learners)

  teaching = access.all_teaching(db, pass)
  (progress, taught) = (db.progress_after(teaching), entries.standing(teaching))
  unhelped =
    db.progress_after(taught.filter(it => it.evening != evening or not it.event.is_catch_up()))

  proof if db.is_valid() { nobody_is_called_in_vain(db, now, progress, classes, here) }
  Board {
    evening,
    time: clock.time_of(now),
    present: here.size,
    enrolled: learners.count(it => it.class_id is not none),
    open_gaps: here.sum(it => progress.gap_count(it)),
    closed_gaps: learners.sum(it => unhelped.gap_count(it) - progress.gap_count(it)),
    suggestions: suggestions.for_tonight(progress, classes, here),
    map: GapMap(progress, unhelped, classes, here),
    session: occupancy.open_session(db, pass, now),
  }
}

spec fn calls_nobody_in_vain(db: State, now: Moment, suggestion: Suggestion) -> Bool {
  every name: Text {
    if suggestion.names(name) {
      any learner: Learner {
        whole_log.has_learner(db, learner)
          and learner.name == name
          and whole_log.has_not_left_since_arriving(db, now, learner.id)
          and whole_log.has_gap(db, learner, suggestion.topic_id)
      }
    }
  }
}

proof fn nobody_is_called_in_vain(
  db: State,
  now: Moment,
  progress: Progress,
  classes: [Class],
  here: [Learner],
) {
  require whole_log.is_progress(db, progress), whole_log.are_here(db, now, here)
  claim every it in suggestions.for_tonight(progress, classes, here) {
    calls_nobody_in_vain(db, now, it)
  }
}
