// The date and the time at the center. An evening is one date there, whatever zone the server or a
// visitor's device is in.
import time { Date, TimeOfDay }
import tzdata
import zone

pub type CenterClock { zone: zone.Zone }

pub fn is_known_zone(name: Str) -> Bool { tzdata.load(name) is not none }

pub fn CenterClock.new(zone_name: Str) -> CenterClock {
  CenterClock { zone: tzdata.load(zone_name) else panic("only a known zone is saved") }
}

pub fn CenterClock.evening_of(self, moment: Moment) -> Date { @zone.to_local(moment).date }

// Whether something belongs to this evening, both by the date that it was logged under and by when
// it happened. It keeps that date if the time zone is changed, so one that's under tonight's date
// may be from last night.
pub fn CenterClock.belongs_to(self, evening: Date, logged_under: Date, at: Moment) -> Bool {
  logged_under == evening and @evening_of(at) == evening
}

// Rounds down to the minute.
pub fn CenterClock.time_of(self, moment: Moment) -> TimeOfDay {
  TimeOfDay { ..@zone.to_local(moment).time, second: 0, ms: 0 }
}

// If the clocks change, so that the time comes twice or never, this takes the earlier reading.
pub fn CenterClock.moment_of(self, evening: Date, time_of_day: TimeOfDay) -> Moment {
  match @zone.to_moment(zone.LocalTime { date: evening, time: time_of_day }) {
    :unique(moment) | :ambiguous(moment, _) | :skipped(moment, _) => moment
  }
}

test "an evening in New York goes on past midnight in UTC" {
  (clock, moment) = (CenterClock("America/New_York"), time.parse("2027-03-02T01:30:00Z") else never)
  expect "{clock.evening_of(moment)}" == "2027-03-01"
  expect clock.time_of(moment + 59s) == TimeOfDay.of(20, 30, 0)
  expect clock.moment_of(clock.evening_of(moment), clock.time_of(moment)) == moment
}
