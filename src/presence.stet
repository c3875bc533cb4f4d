// The rules for who is here, given one evening's arrivals and departures. building.stet finds those
// in the log.
import ./entries { Entry, Movement }
import ./roll { Learner, LearnerId }

// Whether `arrival` is an earlier arrival of the same learner. Of two movements at the same
// instant, the one that was logged first is the earlier.
pub fn is_earlier_arrival(arrival: Entry, departure: Entry) -> Bool {
  (:movement(came), :movement(went)) = (arrival.event, departure.event) else return false
  came.direction == :arrived
    and came.learner_id == went.learner_id
    and (came.at, arrival.number) < (went.at, departure.number)
}

fn arrives_before(arrival: Entry, departure: Entry) -> Bool {
  arrival.evening == departure.evening and is_earlier_arrival(arrival, departure)
}

// Whether this departure counts, and its learner didn't come back on that evening.
pub fn is_last_departure(standing: [Entry], departure: Entry) -> Bool {
  :movement(went) = departure.event else return false
  went.direction == :left
    and standing.has(departure)
    and standing.any(it => arrives_before(it, departure))
    and standing.all(it => {
      is_theirs = it.evening == departure.evening and it.event.is_arrival_of(went.learner_id)
      not is_theirs or is_earlier_arrival(it, departure)
    })
}

// A departure counts only while an arrival that counts comes before it, so this drops the others.
// `standing` has only entries that haven't been corrected or struck out.
pub fn without_strays(standing: [Entry]) -> List<Entry> {
  claim every entry: Entry {
    result.has(entry)
      == (standing.has(entry)
        and if entry.event.is_departure() {
          any other in standing { arrives_before(other, entry) }
        })
  }

  moves = standing.filter(it => it.event is :movement(_))
  standing.filter(
    entry => not entry.event.is_departure() or moves.any(it => arrives_before(it, entry))
  )
}

// Returns the movements of entries that count, in the order that they were logged.
pub fn movements(counting: [Entry]) -> List<Movement> {
  claim every moved: Movement {
    result.has(moved) == any entry in counting { entry.event == :movement(moved) }
  }

  counting.sorted_by(it => it.number).filter_map(entry => match entry.event {
    :movement(moved) => some(moved)
    :teaching(_) => none
  })
}

// Whether each of the learner's other movements happened earlier, or at the same instant but was
// logged earlier.
spec fn is_last_word(evening: [Movement], position: Int) -> Bool {
  last = evening.get(position) else return false
  every other_position, other in evening {
    if other.learner_id == last.learner_id {
      other.at < last.at or (other.at == last.at and other_position <= position)
    }
  }
}

// Returns the movement that happened last. Of two at the same instant, that's the one logged later.
pub fn latest(evening: [Movement], id: LearnerId) -> Movement? {
  claim (result is none) == every moved in evening { moved.learner_id != id }
  claim if result is some(last) {
    evening.has(last)
      and last.learner_id == id
      and every other in evening { other.learner_id != id or other.at <= last.at }
  }

  claim if result is some(last) {
    any position, moved in evening { moved == last and is_last_word(evening, position) }
  }

  var found: Movement? = none
  for moved in evening {
    if moved.learner_id == id and (found?.at else moved.at) <= moved.at { found = moved }
  }

  found
}

// `building.who_is_here` checks this against the log, in other words: nobody is here who has left
// since they arrived, and everyone is who arrived after they last left.
pub spec fn last_arrived(evening: [Movement], id: LearnerId) -> Bool {
  any position, moved in evening {
    moved.learner_id == id and moved.direction == :arrived and is_last_word(evening, position)
  }
}

pub fn is_here(evening: [Movement], id: LearnerId) -> Bool {
  claim result == last_arrived(evening, id)

  latest(evening, id)?.direction == :arrived
}

spec fn is_counted(learner: Learner, evening: [Movement]) -> Bool {
  learner.class_id is not none and last_arrived(evening, learner.id)
}

// Returns the learners who are in the building, each of them once.
pub fn present(learners: [Learner], evening: [Movement]) -> List<Learner> {
  // Everyone who is here is counted, unless they've withdrawn, and nobody else is.
  claim result == learners.filter(it => is_counted(it, evening))

  learners.filter(learner => learner.class_id is not none and is_here(evening, learner.id))
}

// However many tutors have logged an arrival, and in whatever order, it counts exactly one person.
pub proof fn an_arrival_counts_one_person(
  learners: [Learner],
  evening: [Movement],
  learner: Learner,
  at: Moment,
) {
  require learners.all_distinct(it => it.id), learners.has(learner), learner.class_id is not none
  require evening.has(Movement { learner_id: learner.id, direction: :arrived, at })
  require every it in evening {
    it.learner_id != learner.id or it.direction == :arrived or it.at < at
  }

  claim present(learners, evening).count(it => it.id == learner.id) == 1
}

// Logging the arrival of someone who is already here changes nothing, whatever time it's given.
pub proof fn a_second_arrival_changes_nothing(
  learners: [Learner],
  before: [Movement],
  again: Movement,
  after: [Movement],
) {
  require again.direction == :arrived, is_here(before, again.learner_id)
  require after == before + [again]
  claim present(learners, after) == present(learners, before)

  prove every id: LearnerId { last_arrived(after, id) == last_arrived(before, id) }
}

// Returns a learner's comings and goings in order. One that was logged twice appears once, at the
// earlier time.
pub fn comings_and_goings(evening: [Movement], id: LearnerId) -> List<Movement> {
  claim every it in result { evening.has(it) and it.learner_id == id }
  claim every it in evening {
    if it.learner_id == id {
      any shown in result { shown.direction == it.direction and shown.at <= it.at }
    }
  }

  claim every at in 1..result.size { result[at].direction != result[at - 1].direction }

  var found = List<Movement>()
  theirs = evening.filter(it => it.learner_id == id).sorted_by(it => it.at)
  for done, moved in theirs {
    invariant every shown in found { theirs[..done].has(shown) }

    if found.last()?.direction != moved.direction { found.push(moved) }
  }

  found
}
