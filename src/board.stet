// The live picture of tonight's gaps.
import time { Date, TimeOfDay }
import server/backend { Now, User }
import ./access
import ./entries
import ./gap_map { GapMap }
import ./ranking
import ./state { State }
import ./suggestions { Suggestion }

// `open_gaps` counts only those of people who are here. `closed_gaps` counts all that tonight's
// catch-ups have closed, even for people who have since gone home.
pub data Board {
  evening: Date,
  time: TimeOfDay,
  present: Int,
  enrolled: Int,
  open_gaps: Int,
  closed_gaps: Int,
  suggestions: List<Suggestion>,
  map: GapMap,
}

export query tonight(user: User, db: State, now: Now) -> Board {
  pass = access.staff_pass(user, :volunteer)
  clock = db.clock()
  evening = clock.evening_of(now)
  (classes, learners) = (access.classes(db, pass), access.learners(db, pass))
  here = ranking.present(learners, access.movements_tonight(db, pass, now))

  taught = entries.standing(access.all_teaching(db, pass))
  progress = db.progress_after(taught)
  unhelped =
    db.progress_after(taught.filter(it => it.evening != evening or not it.event.is_catch_up()))

  Board {
    evening,
    time: clock.time_of(now),
    present: here.size,
    enrolled: learners.count(it => it.class_id is not none),
    open_gaps: here.sum(it => progress.gap_count(it)),
    closed_gaps: learners.sum(it => unhelped.gap_count(it) - progress.gap_count(it)),
    suggestions: suggestions.for_tonight(progress, classes, here),
    map: GapMap(progress, unhelped, classes, here),
  }
}
