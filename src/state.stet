// What the server saves. Rows are held in memory, and each change is synced to disk before the
// reply is sent.
part rules
part validity

import time { Date }
import server/members
import server/private_rows { Private, Reader }
import server/saved_state
import server/store
import ./access
import ./center_clock { CenterClock }
import ./course { Topic, TopicId }
import ./entries { Correction, Entry, Event }
import ./gaps { Progress }
import ./roles { Role }
import ./roll { Class, ClassId, Learner, LearnerId, PersonName }
import ./saved_dismissal { Dismissal }
import ./seating { Seats, Session, SessionId }
import ./sessions
import ./whole_log

// The owner of every private row. access.stet decides who may look inside them.
pub const center = "center"

pub data LearnerIndexes { account: store.Index<Text> }

pub LearnerIndexes is store.Indexes<LearnerId, Private<Learner>> {
  fn add_keys(edit self, _id: LearnerId, stored: Private<Learner>) {
    if stored.read_for_index(@account).account_id is some(id) { @account.add_unique(id) }
  }
}

// `learner` finds only movements, `left_in` only departures, `topic` only teaching, and `class`
// only lessons.
//
// `left_in` finds tonight's departures that a change of time zone has left under another date. It
// goes by the hour since that's the same in every zone, unlike a date. An evening then takes only a
// few lookups, and they read almost nothing of other evenings.
pub data EntryIndexes {
  evening: store.Index<Date>,
  learner: store.Index<LearnerId>,
  left_in: store.Index<Int>,  // by `entries.hour_of`
  topic: store.Index<TopicId>,
  class: store.Index<ClassId>,
  replaces: store.Index<Int>,
  author: store.Index<Text>,
}

pub EntryIndexes is store.Indexes<Int, Private<Entry>> {
  fn add_keys(edit self, _number: Int, stored: Private<Entry>) {
    entry = stored.read_for_index(@evening)
    @evening.add(entry.evening)
    @author.add(entry.author_id)
    match entry.event {
      :movement(moved) => {
        @learner.add(moved.learner_id)
        if moved.direction == :left { @left_in.add(entries.hour_of(moved.at)) }
      }
      :teaching(taught) => {
        @topic.add(taught.topic_id)
        if taught.class_id is some(class_id) { @class.add(class_id) }
      }
    }

    // No entry can be corrected twice, since this key is unique.
    if entry.replaces() is some(number) { @replaces.add_unique(number) }
  }
}

pub type State {
  // By account id. Show these to others, and not email addresses.
  pub names: store.Table<Text, PersonName> = store.Table(),
  pub zone_name: Text = "UTC",
  pub topics: List<Topic> = [],
  pub classes: store.Table<ClassId, Class> = store.Table(),
  pub plans: store.Table<ClassId, TopicId> = store.Table(),  // the next lessons that tutors chose
  pub learners: store.Table<LearnerId, Private<Learner>, store.InMemory, LearnerIndexes> =
    store.Table(),
  pub log: store.Table<Int, Private<Entry>, store.InMemory, EntryIndexes> = store.Table(),
  last_id: Int = 0,
  pub seats: Seats = 6,  // in the side room
  pub open_session: Private<Session>? = none,
  pub ended_sessions: store.Table<(Date, SessionId), Private<Session>> = store.Table(),
  pub dismissals: store.Table<ClassId, Private<Dismissal>> = store.Table(),  // each class's last
}

pub fn State.clock(self) -> CenterClock { CenterClock(@zone_name) }

pub fn State.progress_after(self, log: [Entry]) -> Progress {
  claim if @is_valid() and whole_log.has_all_teaching(self, log) {
    whole_log.is_progress(self, result)
  }

  proof if @is_valid() and whole_log.has_all_teaching(self, log) {
    whole_log.the_teaching_is_enough(self, log)
  }

  Progress(@topics, @plans.all().to_map(), log)
}

// An id is never used again, so a screen that's out of date can't reach the wrong row.
pub fn State.new_id(edit self) -> Int {
  @last_id += 1
  @last_id
}

pub fn State.learner_with_account(self, account_id: Str) -> LearnerId? {
  @learners.find(it => it.account, account_id)?.0
}

pub fn State.put_learner(edit self, learner: Learner) {
  @learners.put(learner.id, Private(center, learner))
}

pub fn State.put_session(edit self, session: Session) { @open_session = Private(center, session) }

// Frees the room. The session is kept for the times that each person was in it.
pub fn State.end_session(edit self, take session: Session, now: Moment) {
  session.unseat_all(now)
  @ended_sessions.insert((session.evening, session.id), Private(center, session))
  @open_session = none
}

pub fn State.put_dismissal(edit self, class_id: ClassId, last: Dismissal) {
  @dismissals.put(class_id, Private(center, last))
}

// Adds an entry in the caller's name, and returns its number.
pub fn State.append(
  edit self,
  tx: saved_state.Tx,
  evening: Date,
  event: Event,
  correction: Correction? = none,
) -> Int {
  claim @entry_at(result) is some(added)
    and added.number == result
    and added.evening == evening
    and added.event == event
    and added.correction == correction
    and added.author_id == tx.user_id
    and added.logged_at == tx.now
  claim (old self).log.row(result) is none and @log.differs_only_at(old @log, result)

  number = @log.size() + 1
  entry = Entry { number, evening, event, author_id: tx.user_id, logged_at: tx.now, correction }
  @log.insert(number, Private(center, entry))
  number
}

pub fn State.append_all(edit self, tx: saved_state.Tx, events: [(Date, Event)]) {
  spec earlier = @log
  for (evening, event) in events {
    // The proof that each entry says who logged it needs this.
    invariant every number: Int {
      identical(@log.row(number), earlier.row(number))
        or (@log.row(number) is some(stored)
          and stored.read(private_rows.read_as(center)) is some(entry)
          and entry.author_id == tx.user_id
          and entry.logged_at == tx.now)
    }

    _ = @append(tx, evening, event)
  }
}

// Returns the number of the entry that corrected this one.
pub fn State.replacement_of(self, number: Int) -> Int? {
  claim if @is_valid() {
    if result is some(newer) {
      @entry_at(newer) is some(entry) and entry.replaces() == number
    } else {
      not whole_log.is_replaced(self, number)
    }
  }

  @log.find(it => it.replaces, number)?.0
}

// These three also count entries that have been corrected, since those are still shown.
pub fn State.is_author(self, account_id: Str) -> Bool {
  @log.count_by(it => it.author, account_id) > 0
}

pub fn State.has_taught(self, id: TopicId) -> Bool { @log.count_by(it => it.topic, id) > 0 }
pub fn State.has_had_lessons(self, id: ClassId) -> Bool { @log.count_by(it => it.class, id) > 0 }

// Whether every learner, class and topic that the event names exists.
pub fn State.knows(self, event: Event) -> Bool {
  match event {
    :movement(moved) => @learners.has(moved.learner_id)
    :teaching(taught) => @topics.any(topic => topic.id == taught.topic_id)
      and (taught.class_id.map(id => @classes.has(id)) else true)
      and taught.learner_ids.all(id => @learners.has(id))
  }
}

pub fn State.is_in_future(self, evening: Date, event: Event, now: Moment) -> Bool {
  match event {
    :movement(moved) => moved.at > now
    :teaching(_) => evening > @clock().evening_of(now)
  }
}

pub State is store.Tables

pub const database = saved_state.Database<State>.new()

// Users sign in with an email address that they've shown is theirs. Their session is in a cookie.
pub const store_options: saved_state.Options = saved_state.Options {
  members: members.Options {
    token_transport: :cookie,
    names: :confirmed_emails,
    // This lets a coordinator who leaves be removed by another.
    top_role: Role.coordinator.rank(),
  },
}

pub State is saved_state.Stored {
  keeps_members = true
  keeps_jobs = true
  staff_role = Role.coordinator.rank()  // An export that takes `Staff` manages accounts.

  // A departure, a correction, a withdrawal or another time zone can each leave a seat empty.
  fn add_to_change(_before: State, edit after: State, edit tx: saved_state.Tx) {
    if access.pass_for_change(tx) is some(pass) {
      sessions.free_lost_seats(edit after, pass, tx.now)
    }
  }

  // This runs after every change, whichever mutation made it. If a rule is broken, nothing is
  // saved. `stet prove` shows that no mutation can break one that has a `proved require`.
  fn rules(before: State, after: State, edit tx: saved_state.Tx) {
    reader = private_rows.read_as(center)
    is_tutor = tx.role >= Role.tutor.rank()
    is_coordinator = tx.role >= Role.coordinator.rank()

    may_set_up = is_coordinator or has_same_setup(before, after)
    kept_setup = tx.keeps_rule("only a coordinator sets up the center", may_set_up)
    proved require kept_setup

    same_plans = after.plans.all_changes(before.plans, (_, _, _) => false)
    kept_plans = tx.keeps_rule("only a tutor chooses a next lesson", is_tutor or same_plans)
    proved require kept_plans

    same_dismissals = after.dismissals.all_changes(before.dismissals, (_, _, _) => false)
    kept_dismissals =
      tx.keeps_rule("only a tutor dismisses a class, or undoes that", is_tutor or same_dismissals)
    proved require kept_dismissals

    nobody_removed = after.learners.all_changes(before.learners, (_, _, row) => row is not none)
    kept_learners = tx.keeps_rule("a learner is never removed", nobody_removed)
    proved require kept_learners

    same_past = keeps_past_classes(before, after, reader, tx.now)
    tx.guard_rule("a change of class is never backdated", same_past)

    may_run_room = tx.role >= Role.volunteer.rank() or has_same_sessions(before, after)
    kept_room = tx.keeps_rule("only staff run the side room", may_run_room)
    proved require kept_room

    kept_sessions =
      tx.keeps_rule("an ended session stays ended", stays_ended(before, after, reader))
    proved require kept_sessions

    only_grows = after.log.all_old_rows(before.log, _ => false)
    kept_log = tx.keeps_rule("no entry is ever changed or removed", only_grows)
    proved require kept_log

    is_signed = all_new_entries(before, after, reader, entry => {
      entry.author_id == tx.user_id and entry.logged_at == tx.now
    })

    kept_signed = tx.keeps_rule("an entry says who logged it and when", is_signed)
    proved require kept_signed

    suits_role = all_new_entries(before, after, reader, entry => may_log(tx.role, entry.event))
    kept_roles = tx.keeps_rule("a volunteer logs only catch-ups, and a learner nothing", suits_role)
    proved require kept_roles

    is_known = all_new_entries(before, after, reader, entry => after.knows(entry.event))
    tx.guard_rule("an entry names only learners, classes and topics that exist", is_known)
    tx.guard_rule("a logged topic or class is never removed", keeps_what_is_logged(before, after))

    is_past = all_new_entries(before, after, reader, entry => has_happened(after, entry))
    tx.guard_rule("nothing is logged before it happens", is_past)

    is_likely = all_new_entries(before, after, reader, entry => has_likely_year(entry))
    tx.guard_rule("no teaching is logged for an evening before 2000", is_likely)

    is_fair =
      all_new_entries(before, after, reader, it => corrects_fairly(after, reader, tx.role, it))
    tx.guard_rule("a correction replaces a like entry that its author may correct", is_fair)

    only_own_name = after.names.all_changes(before.names, (id, _, _) => id == tx.user_id)
    tx.guard_rule("only a coordinator sets someone else's name", only_own_name or is_coordinator)

    are_named = keeps_staff_named(before, after, tx.members)
    tx.guard_rule("nobody joins the staff without a name, or loses it", are_named)

    // `invariants` guards this. No mutation even tries to give two topics the same id.
    if not tx.skips_proof {
      proved require if before.has_valid_course() { after.has_sound_topic_ids() }
    }
  }

  // These hold of all the rows, so a new release also tests them on the rows that it starts with.
  fn invariants(before: State, after: State, edit checks: saved_state.Checks) {
    is_in_order = after.topics == before.topics or course.is_in_order(after.topics)
    kept_order = checks.keeps_rule("a topic comes after everything that it needs", is_in_order)
    proved require kept_order

    has_sound_ids = after.has_sound_topic_ids()
    checks.guard_rule("no two topics share an id", has_sound_ids)

    reader = private_rows.read_as(center)
    checks.guard_rule("a learner's class exists", keeps_classes(before, after, reader))

    // At a start, or when the sample is loaded, every row is new. A proof can only follow that many
    // through a walk.
    is_all_new = before.learners.size() == 0
    are_filed = if is_all_new {
      after.has_filed_every_row(reader)
    } else {
      are_changes_filed(before, after, reader)
    }

    checks.guard_rule("each row is under its own key, and corrects only its like", are_filed)

    is_guarded = checks.have_passed() and is_in_order and has_sound_ids and are_filed
    proved require if before.is_valid() and is_guarded { after.is_valid() }
  }
}
