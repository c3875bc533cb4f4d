// Who may see and do what. Queries and mutations get their rows from these functions, and don't
// test the user themselves.
import calls
import time { Date }
import extra/text_order
import server/backend { Tx, User }
import server/private_rows { Private, Reader }
import ./course { Topic, TopicId }
import ./entries { Entry }
import ./gaps { Progress }
import ./record { Record }
import ./roles { Role }
import ./roll { Class, ClassId, Learner, LearnerId }
import ./saved_dismissal { Dismissal, DismissalId }
import ./seating { Session, SessionId }
import ./state { State }
import ./whole_log

// Shows that the caller works at the center. Only this module can make one, so an export can't read
// the center's records without asking.
pub check StaffPass { user_id: Text, rank: Int, reader: Reader } where reader.owner == state.center

// Refuses anyone whose role is below `least`, and every learner.
pub fn staff_pass(user: User, least: Role) -> StaffPass {
  claim succeeds == (user.role >= least.rank() and user.role >= Role.volunteer.rank())

  if user.role < Role.volunteer.rank() {
    fail calls.forbidden("That's only for the center's staff.")
  }

  if user.role < least.rank() { fail calls.forbidden("Only a {least.name} can do that.") }
  StaffPass { user_id: user.id, rank: user.role, reader: private_rows.read_as(state.center) }
}

// For work that follows every change. It's none unless one of the staff made the change.
pub fn pass_for_change(tx: Tx) -> StaffPass? {
  claim (result is not none) == (tx.role >= Role.volunteer.rank())

  if tx.role < Role.volunteer.rank() { return none }
  StaffPass { user_id: tx.user_id, rank: tx.role, reader: private_rows.read_as(state.center) }
}

fn open<T: Copy>(stored: Private<T>, reader: Reader) -> T {
  stored.read(reader) else panic("the center owns every private row")
}

// ## The course

pub fn topics(db: State, _pass: StaffPass) -> List<Topic> { db.topics }

pub fn topic(db: State, _pass: StaffPass, id: TopicId) -> Topic {
  db.topics.first_where(it => it.id == id) else fail calls.not_found("That topic has been removed.")
}

// ## Classes

pub fn classes(db: State, _pass: StaffPass) -> List<Class> {
  var found = db.classes.all().values()
  text_order.sort_by(edit found, class => class.name)
  found
}

pub fn class(db: State, _pass: StaffPass, id: ClassId) -> Class {
  db.classes.get(id) else fail calls.not_found("That class has been removed.")
}

// ## Learners

fn everyone(db: State, reader: Reader) -> List<Learner> {
  claim if db.is_valid() { whole_log.is_roll(db, result) }

  ids = db.learners.all().keys()
  ids.map(id => open(db.learners.get(id) else panic("that key was just listed"), reader))
}

pub fn learners(db: State, pass: StaffPass) -> List<Learner> {
  claim if db.is_valid() { whole_log.is_roll(db, result) }

  var found = everyone(db, pass.reader)
  text_order.sort_by(edit found, learner => learner.name)
  found
}

pub fn learner(db: State, pass: StaffPass, id: LearnerId) -> Learner {
  open(db.learners.get(id) else fail calls.not_found("There's no such learner."), pass.reader)
}

// ## The log

pub fn entry(db: State, pass: StaffPass, number: Int) -> Entry {
  open(db.log.get(number) else fail calls.not_found("There's no such entry."), pass.reader)
}

pub fn StaffPass.may_correct(self, logged: Entry) -> Bool {
  @rank >= Role.tutor.rank() or (logged.author_id == @user_id and logged.event.is_catch_up())
}

pub fn entry_to_correct(db: State, pass: StaffPass, number: Int) -> Entry {
  // An entry is corrected at most once, and a volunteer corrects only their own catch-ups.
  claim if db.is_valid() {
    succeeds
      == (db.entry_at(number) is some(it)
        and not whole_log.is_replaced(db, number)
        and (pass.rank >= Role.tutor.rank()
          or (it.author_id == pass.user_id and it.event.is_catch_up())))
  }

  claim if db.is_valid() and succeeds { db.entry_at(number) == result }

  original = entry(db, pass, number)
  if not pass.may_correct(original) {
    fail calls.forbidden("A volunteer can correct only their own catch-ups. Ask a tutor.")
  }

  if db.replacement_of(number) is some(newer) {
    fail calls.invalid("Someone has already corrected that, in entry {newer}.")
  }

  original
}

fn numbered(db: State, reader: Reader, numbers: [Int]) -> List<Entry> {
  claim if db.is_valid() {
    result.map(it => it.number) == numbers and every it: Entry {
      result.has(it) == (whole_log.has_entry(db, it) and numbers.has(it.number))
    }
  }

  numbers.map(it => open(db.log.get(it) else panic("an index has only saved entries"), reader))
}

// For numbers that one of the log's indexes has given.
pub fn entries_numbered(db: State, pass: StaffPass, numbers: [Int]) -> List<Entry> {
  claim if db.is_valid() {
    every it: Entry {
      result.has(it) == (whole_log.has_entry(db, it) and numbers.has(it.number))
    }
  }

  numbered(db, pass.reader, numbers)
}

// Returns them in the order that they were logged.
pub fn entries_on(db: State, pass: StaffPass, evening: Date) -> List<Entry> {
  claim if db.is_valid() {
    every it: Entry {
      result.has(it) == (whole_log.has_entry(db, it) and it.evening == evening)
    }
  }

  claim if db.is_valid() {
    every at in 1..result.size { result[at - 1].number < result[at].number }
  }

  numbered(db, pass.reader, db.log.all_with_key(it => it.evening, evening).keys())
}

// Leaves out what has been corrected or struck out. A lesson's correction may be under another
// evening, so this evening's own entries can't tell.
pub fn standing_on(db: State, pass: StaffPass, evening: Date) -> List<Entry> {
  claim if db.is_valid() {
    every it: Entry {
      result.has(it) == (whole_log.counts(db, it) and it.evening == evening)
    }
  }

  entries_on(db, pass, evening)
    .filter(it => not it.is_strike_out() and db.replacement_of(it.number) is none)
}

// Returns the nearest evenings before and after this one that have any entries.
pub fn evenings_around(db: State, pass: StaffPass, evening: Date) -> (Date?, Date?) {
  earlier = db.log.all_by(it => it.evening).before(evening).reversed().limit(1).values()
  later = db.log.all_by(it => it.evening).after(evening).limit(1).values()
  (
    earlier.first().map(it => open(it, pass.reader).evening),
    later.first().map(it => open(it, pass.reader).evening),
  )
}

fn teaching_numbers(db: State) -> List<Int> {
  claim if db.is_valid() {
    every number: Int {
      result.has(number) == (db.entry_at(number)?.event is some(:teaching(_)))
    }
  }

  db.log.all_by(it => it.topic).keys()
}

// Returns every lesson and catch-up that has ever been logged, with their corrections.
pub fn all_teaching(db: State, pass: StaffPass) -> List<Entry> {
  claim if db.is_valid() {
    every it: Entry {
      result.has(it) == (whole_log.has_entry(db, it) and it.event is :teaching(_))
    }
  }

  numbered(db, pass.reader, teaching_numbers(db))
}

pub fn progress(db: State, pass: StaffPass) -> Progress {
  claim if db.is_valid() { whole_log.is_progress(db, result) }

  db.progress_after(all_teaching(db, pass))
}

// ## Dismissals

// Returns the class's last dismissal, unless its evening is over.
pub fn dismissal_tonight(db: State, pass: StaffPass, now: Moment, class_id: ClassId) -> Dismissal? {
  last = open(try db.dismissals.get(class_id), pass.reader)
  if last.is_tonights(db.clock(), now) { last } else { none }
}

// The id says which dismissal the caller was looking at, so that they can't undo a later one.
pub fn dismissal_to_undo(
  db: State,
  pass: StaffPass,
  now: Moment,
  class_id: ClassId,
  id: DismissalId,
) -> Dismissal {
  name = class(db, pass, class_id).name
  last = dismissal_tonight(db, pass, now, class_id)
    else fail calls.invalid("That was another evening's dismissal, and can no longer be undone.")
  if last.id != id {
    fail calls.invalid("{name} has been dismissed again since then.")
  }

  if last.is_undone {
    fail calls.invalid("That dismissal has already been undone.")
  }

  last
}

// ## The side room

pub fn open_session(db: State, pass: StaffPass) -> Session? {
  claim result == db.session() and (result is none) == (db.open_session is none)

  open(try db.open_session, pass.reader)
}

// Returns the open session, unless its evening is over.
pub fn running_session(db: State, pass: StaffPass, now: Moment) -> Session? {
  claim result
    == if db.session() is some(it) and it.is_tonights(db.clock(), now) {
      db.session()
    } else {
      none
    }

  session = try open_session(db, pass)
  if session.is_tonights(db.clock(), now) { session } else { none }
}

// Returns all of tonight's, whether they're open, finished or cancelled, with the oldest first.
pub fn sessions_tonight(db: State, pass: StaffPass, now: Moment) -> List<Session> {
  clock = db.clock()
  var found =
    db.ended_sessions.all().under(clock.evening_of(now)).values().map(it => open(it, pass.reader))
  if open_session(db, pass) is some(session) { found.push(session) }
  found.filter(it => it.is_tonights(clock, now))
}

// The id says which session the caller was looking at, so that they can't change a later one.
pub fn session_to_change(db: State, pass: StaffPass, id: SessionId) -> Session {
  claim succeeds == (db.session()?.id == id)
  claim if succeeds { db.session() == result }

  if open_session(db, pass) is some(session) and session.id == id { return session }
  fail calls.invalid("That session has already ended.")
}

pub fn title_of(db: State, _pass: StaffPass, session: Session) -> Text {
  db.topics.first_where(it => it.id == session.topic_id)?.title
    else panic("a topic that someone has missed is in the log, and so is never removed")
}

// ## One learner's record

pub fn record_of(db: State, pass: StaffPass, id: LearnerId) -> Record {
  claim if succeeds and db.is_valid() {
    db.learner_at(id) is some(whose) and record.is_true_record(db, whose, result)
  }

  read_record(db, pass.reader, learner(db, pass, id))
}

// This is the only way in for someone who isn't staff. It's none if their account isn't a
// learner's.
pub fn own_record(db: State, user: User) -> Record? {
  claim before read_record(_, _, whose) { whose.account_id == user.id }
  claim if result is some(shown) { read_record(db: db) returned shown }
  claim if db.is_valid() and result is some(shown) {
    any it: Learner {
      signs_in_as(db, it, user) and record.is_true_record(db, it, shown)
    }
  }

  claim if db.is_valid() and result is none {
    not any it: Learner { signs_in_as(db, it, user) }
  }

  reader = private_rows.read_as(state.center)
  read_record(db, reader, try everyone(db, reader).first_where(it => it.account_id == user.id))
}

spec fn signs_in_as(db: State, whose: Learner, user: User) -> Bool {
  whole_log.has_learner(db, whose) and whose.account_id == user.id
}

fn read_record(db: State, reader: Reader, whose: Learner) -> Record {
  claim if db.is_valid() { record.is_true_record(db, whose, result) }
  claim result == Record(db, whose, entries_about(db, reader, whose))

  Record(db, whose, entries_about(db, reader, whose))
}

fn entries_about(db: State, reader: Reader, whose: Learner) -> List<Entry> {
  claim if db.is_valid() { whole_log.has_all_about(db, whose, result) }

  movements = movement_numbers(db, whose.id)

  // A correction may have given one of their movements to someone else.
  corrections =
    movements.filter_map(it => db.replacement_of(it)).filter(it => not movements.has(it))
  spec theirs = movements

  found = numbered(db, reader, teaching_numbers(db) + movements + corrections)
  prove if db.is_valid() {
    every it in theirs {
      if db.replacement_of(it) is some(newer) {
        db.entry_at(newer) is some(other) and found.has(other) and other.replaces() == it
      }
    }
  }

  found
}

fn movement_numbers(db: State, id: LearnerId) -> List<Int> {
  claim if db.is_valid() {
    every number: Int {
      result.has(number)
        == (db.entry_at(number)?.event is some(:movement(it)) and it.learner_id == id)
    }
  }

  db.log.all_with_key(it => it.learner, id).keys()
}
