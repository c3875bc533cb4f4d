// Who is in the building, by the saved log. Ask this file who has come and gone tonight.
import ./access { StaffPass }
import ./entries { Direction, Entry, Movement }
import ./presence
import ./roll { Learner, LearnerId }
import ./state { State }
import ./whole_log

pub fn who_is_here(db: State, pass: StaffPass, now: Moment, learners: [Learner]) -> List<Learner> {
  claim if db.is_valid() and whole_log.is_roll(db, learners) { whole_log.are_here(db, now, result) }

  moves = movements_tonight(db, pass, now)
  proof whole_log.going_home_comes_last(db, now)
  prove if db.is_valid() {
    every id: LearnerId {
      if presence.last_arrived(moves, id) { whole_log.has_not_left_since_arriving(db, now, id) }
    }
  }

  prove if db.is_valid() {
    every id: LearnerId {
      if whole_log.has_arrived_since_leaving(db, now, id) { presence.is_here(moves, id) }
    }
  }

  here = presence.present(learners, moves)
  prove every it: Learner {
    here.has(it)
      == (learners.has(it) and it.class_id is not none and presence.is_here(moves, it.id))
  }

  here
}

// It's none if they haven't come tonight.
pub fn last_direction(db: State, pass: StaffPass, now: Moment, id: LearnerId) -> Direction? {
  presence.latest(movements_tonight(db, pass, now), id)?.direction
}

// Returns tonight's arrivals and departures that count, in the order that they were logged.
pub fn movements_tonight(db: State, pass: StaffPass, now: Moment) -> List<Movement> {
  claim if db.is_valid() {
    every it: Movement { result.has(it) == whole_log.moved_tonight(db, now, it) }
  }

  clock = db.clock()
  tonight = clock.evening_of(now)
  logged = access.entries_on(db, pass, tonight)
  proof if db.is_valid() { whole_log.an_evening_is_enough(db, logged, tonight) }
  standing = entries.standing(logged)
    .filter(it => it.event is :movement(moved) and clock.belongs_to(tonight, it.evening, moved.at))
  prove if db.is_valid() {
    every it: Entry {
      standing.has(it) == whole_log.is_tonights_movement(db, now, it)
    }
  }

  counting = entries_that_count(db, pass, standing, now)
  proof if db.is_valid() { whole_log.these_are_tonights(db, now, standing, counting) }
  presence.movements(counting)
}

// Takes an evening's entries that haven't been corrected or struck out, and settles its departures.
// It drops each that follows no arrival, and adds those up to `until` that are under another date.
pub fn entries_that_count(
  db: State,
  pass: StaffPass,
  standing: [Entry],
  until: Moment,
) -> List<Entry> {
  claim if db.is_valid() { whole_log.are_counting(db, standing, until, result) }

  presence.without_strays(standing) + departures_elsewhere(db, pass, standing, until)
}

// Someone who arrived under one date may have gone home under another, if the time zone was
// changed. This returns each such departure that follows one of the `standing` arrivals.
fn departures_elsewhere(
  db: State,
  pass: StaffPass,
  standing: [Entry],
  until: Moment,
) -> List<Entry> {
  claim if db.is_valid() {
    every it: Entry {
      result.has(it) == whole_log.is_departure_elsewhere(db, standing, until, it)
    }
  }

  from = standing.filter_map(it => it.event.moved_at()).min() else return []
  own = Set.of(standing.map(it => it.number))
  numbers = departure_numbers(db, entries.hour_of(from), entries.hour_of(until))
  found = access.entries_numbered(db, pass, numbers.filter(it => not own.has(it)))
  prove if db.is_valid() {
    every it: Entry {
      if whole_log.is_departure_elsewhere(db, standing, until, it) { found.has(it) }
    }
  }

  later = found.filter(it => {
    it.event.moved_at() is some(at)
      and at <= until
      and standing.any(one => presence.is_earlier_arrival(one, it))
  })

  last_departures(db, pass, later)
}

// Returns the numbers of all the departures in those hours, whichever date each is under.
fn departure_numbers(db: State, first_hour: Int, last_hour: Int) -> List<Int> {
  claim if db.is_valid() {
    every number: Int {
      result.has(number)
        == (db.entry_at(number)?.event is some(:movement(it))
          and it.direction == :left
          and first_hour <= entries.hour_of(it.at) <= last_hour)
    }
  }

  var numbers = List<Int>()
  for hour in first_hour..=last_hour {
    invariant if db.is_valid() {
      every number: Int {
        numbers.has(number)
          == (db.entry_at(number)?.event is some(:movement(it))
            and it.direction == :left
            and first_hour <= entries.hour_of(it.at) < hour)
      }
    }

    numbers += db.log.all_with_key(it => it.left_in, hour).keys()
  }

  numbers
}

// Keeps the departures that count, and after which the learner didn't come back under that date.
fn last_departures(db: State, pass: StaffPass, logged: [Entry]) -> List<Entry> {
  claim if db.is_valid() {
    every it: Entry {
      result.has(it) == (logged.has(it) and whole_log.is_last_departure(db, it))
    }
  }

  evenings = Set.of(logged.map(it => it.evening)).into_list()
  standing = evenings.flat_map(evening => access.standing_on(db, pass, evening))
  prove if db.is_valid() {
    every it: Entry {
      standing.has(it) == (whole_log.counts(db, it) and evenings.has(it.evening))
    }
  }

  prove if db.is_valid() {
    every it in logged {
      presence.is_last_departure(standing, it) == whole_log.is_last_departure(db, it)
    }
  }

  logged.filter(it => presence.is_last_departure(standing, it))
}
