// Proves that the staff's queries tell a learner nothing. Nothing calls this code.
import time { Date }
import server/backend { Now, User }
import ./board
import ./classes
import ./course { TopicId }
import ./learners
import ./logbook
import ./register
import ./roles { Role }
import ./roll { ClassId, LearnerId }
import ./sample
import ./seats
import ./side_room
import ./state { State }
import ./teaching
import ./time_zone
import ./topics

// Each query that takes a `User` and is only for staff. Add a case for a new one.
pub type StaffQuery =
  | board
  | register
  | missed_topics
  | catch_up(TopicId)
  | group_to_take(TopicId)
  | who_is_in_room
  | current_session
  | who_came(ClassId, Date)
  | log_page(Date?)
  | entry_history(Int)
  | learner_list
  | learner_record(LearnerId)
  | class_list
  | topic_list
  | zone_name
  | seat_count
  | can_load_sample

fn ask(user: User, db: State, now: Now, asked: StaffQuery) {
  match asked {
    :board => _ = board.tonight(user, db, now)
    :register => _ = register.tonight(user, db, now)
    :missed_topics => _ = side_room.missed_topics(user, db)
    :catch_up(id) => _ = side_room.catch_up(user, db, now, id)
    :group_to_take(id) => _ = side_room.group(user, db, now, id)
    :who_is_in_room => _ = side_room.who_is_in(user, db, now)
    :current_session => _ = side_room.current(user, db, now)
    :who_came(id, evening) => _ = teaching.who_came(user, db, id, evening)
    :log_page(date) => _ = logbook.page(user, db, now, date)
    :entry_history(number) => _ = logbook.history(user, db, number)
    :learner_list => _ = learners.list(user, db)
    :learner_record(id) => _ = learners.record_of(user, db, id)
    :class_list => _ = classes.list(user, db)
    :topic_list => _ = topics.list(user, db)
    :zone_name => _ = time_zone.name(user, db)
    :seat_count => _ = seats.count(user, db)
    :can_load_sample => _ = sample.can_load(user, db)
  }
}

type Outcome<T, E> = replied(T) | refused(E)

fn outcome<T, E>(call: fn() -> T fails E) -> Outcome<T, E> {
  :replied(call() catch refusal { return :refused(refusal) })
}

// A learner is refused each of those queries, and the refusal is the same whatever has been saved.
pub fn a_refusal_tells_a_learner_nothing(
  user: User,
  db: State,
  other: State,
  now: Now,
  asked: StaffQuery,
) -> ProofOnly<Bool> fails nothing {
  claim result

  if user.role != Role.learner.rank() { return proof_only(true) }
  answer = outcome(() => ask(user, db, now, asked))
  other_answer = outcome(() => ask(user, other, now, asked))
  proof_only(answer is :refused(_) and identical(answer, other_answer))
}
