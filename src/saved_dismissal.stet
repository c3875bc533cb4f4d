// What's kept of a class's last dismissal, since the log doesn't say which departures were part of
// one.
import time { Date }
import ./center_clock { CenterClock }

pub type DismissalId = distinct Int

pub data Dismissal {
  id: DismissalId,
  evening: Date,
  at: Moment,
  departures: List<Int>,  // the numbers of their entries
  is_undone: Bool = false,
}

pub fn Dismissal.is_tonights(self, clock: CenterClock, now: Moment) -> Bool {
  clock.belongs_to(clock.evening_of(now), @evening, @at)
}
