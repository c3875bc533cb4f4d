// What each rule in `State.rules` tests. Each compares the State before a change and after it.
part of state

inline fn has_same_setup(before: State, after: State) -> Bool {
  // A new table won't compile until it's listed here, so it can't be overlooked.
  State {
    zone_name,
    seats,
    topics,
    classes,
    learners,
    names: _,
    plans: _,
    log: _,
    last_id: _,
    open_session: _,
    ended_sessions: _,
    dismissals: _,
  } = after

  zone_name == before.zone_name
    and seats == before.seats
    and topics == before.topics
    and classes.all_changes(before.classes, (_, _, _) => false)
    and learners.all_changes(before.learners, (_, _, _) => false)
}

inline fn has_same_sessions(before: State, after: State) -> Bool {
  after.open_session == before.open_session
    and after.ended_sessions.all_changes(before.ended_sessions, (_, _, _) => false)
}

// A session only opens in a free room, and under an id that has never been given out.
inline fn stays_ended(before: State, after: State, reader: Reader) -> Bool {
  (was, now) = (before.open_session?.read(reader)?.id, after.open_session?.read(reader)?.id)
  is_new = was is none and now is some(id) and before.last_id < Int(id) <= after.last_id
  (now is none or now == was or is_new)
    and after.last_id >= before.last_id
    and after.ended_sessions.all_old_rows(before.ended_sessions, _ => false)
}

fn keeps_what_is_logged(before: State, after: State) -> Bool {
  removed = before.topics.filter(topic => not after.topics.any(it => it.id == topic.id))
  if removed.any(topic => after.has_taught(topic.id)) { return false }
  after.classes.all_changes(before.classes, (id, _, row) => {
    row is not none or not after.has_had_lessons(id)
  })
}

fn keeps_past_classes(before: State, after: State, reader: Reader, now: Moment) -> Bool {
  // The sample fills an empty center with learners who have been there from the start.
  if before.classes.size() == 0 and before.learners.size() == 0 { return true }

  after.learners.all_changes(before.learners, (_, old_row, row) => {
    learner = row?.read(reader) else return true
    was = old_row?.read(reader) else Learner { id: learner.id, name: learner.name, class_id: none }
    has_same_past(was, learner, before.clock().evening_of(now))
  })
}

// A class only changes where a stay ends, so it's enough to compare each stay's last evening.
fn has_same_past(one: Learner, other: Learner, tonight: Date) -> Bool {
  ends = (one.past_stays + other.past_stays).map(it => it.until).filter(it => it < tonight)
  last_evenings = (ends + [tonight]).filter_map(it => it.plus_days(-1))
  last_evenings.all(it => one.class_on(it) == other.class_on(it))
}

// Older data may have staff with no name, so this isn't an invariant.
fn keeps_staff_named(before: State, after: State, accounts: members.Members) -> Bool {
  accounts.new_roles().all(it => it.role < Role.volunteer.rank() or after.names.has(it.id))
    and after.names.all_changes(before.names, (id, _, name) => {
      name is not none or (accounts.get(id) else return true).role < Role.volunteer.rank()
    })
}

fn may_log(rank: Int, event: Event) -> Bool {
  rank >= Role.tutor.rank() or (rank >= Role.volunteer.rank() and event.is_catch_up())
}

// An entry that was made while the clock or the zone was wrong can still be struck out.
fn has_happened(db: State, entry: Entry) -> Bool {
  entry.is_strike_out() or not db.is_in_future(entry.evening, entry.event, entry.logged_at)
}

// One that was saved before there was an earliest evening can still be struck out.
fn has_likely_year(entry: Entry) -> Bool {
  entry.is_strike_out() or entry.event is :movement(_) or entry.evening >= entries.earliest_evening
}

fn corrects_fairly(db: State, reader: Reader, rank: Int, entry: Entry) -> Bool {
  number = entry.replaces() else return true
  stored = db.log.get(number) else return false
  original = stored.read(reader) else return false
  is_own_catch_up = original.author_id == entry.author_id and original.event.is_catch_up()
  may_correct = rank >= Role.tutor.rank() or is_own_catch_up
  number < entry.number and entry.can_replace(original) and may_correct
}

inline fn all_new_entries(
  before: State,
  after: State,
  reader: Reader,
  rule: fn(Entry) -> Bool,
) -> Bool {
  after.log.all_changes(before.log, (_, _, row) => {
    stored = row else return true
    stored.read(reader) is some(entry) and rule(entry)
  })
}
