// What's true of every State that the server holds. Proofs start from this, and `State.invariants`
// is proved to keep it.
part of state

pub spec fn State.learner_at(self, id: LearnerId) -> Learner? {
  (try @learners.row(id)).read(private_rows.read_as(center))
}

pub spec fn State.entry_at(self, number: Int) -> Entry? {
  (try @log.row(number)).read(private_rows.read_as(center))
}

pub spec fn State.session(self) -> Session? {
  (try @open_session).read(private_rows.read_as(center))
}

pub spec fn State.dismissal_of(self, id: ClassId) -> Dismissal? {
  (try @dismissals.row(id)).read(private_rows.read_as(center))
}

pub spec fn State.differs_only_in_log(self, other: State) -> Bool {
  identical(self, State { ..other, log: @log })
}

pub spec fn State.differs_only_in_session(self, other: State) -> Bool {
  identical(self, State { ..other, open_session: @open_session })
}

pub spec fn State.is_valid(self) -> Bool {
  @has_valid_course() and @has_valid_learners() and @has_valid_log()
}

pub proof fn new_state_is_valid() { claim State {}.is_valid() }

spec fn State.has_valid_course(self) -> Bool {
  course.is_in_order(@topics)
    and @topics.all_distinct(it => it.id)
    and every topic in @topics { Int(topic.id) <= @last_id }
}

spec fn State.has_valid_learners(self) -> Bool {
  every id: LearnerId {
    if @learners.row(id) is not none { @learner_at(id) is some(learner) and learner.id == id }
  }
}

spec fn State.has_valid_log(self) -> Bool {
  every number: Int {
    if @log.row(number) is not none {
      @entry_at(number) is some(entry) and entry.number == number and @replaces_its_like(entry)
    }
  }
}

spec fn State.replaces_its_like(self, entry: Entry) -> Bool {
  correction = entry.correction else return true
  @entry_at(correction.replaces) is some(original) and entry.can_replace(original)
}

// ## What `State.invariants` tests

// An id that's ahead of the counter would be given out again.
fn State.has_sound_topic_ids(self) -> Bool {
  course.has_unique_ids(@topics) and @topics.all(it => Int(it.id) <= @last_id)
}

// This can be broken by saving a learner, or by removing a class.
fn keeps_classes(before: State, after: State, reader: Reader) -> Bool {
  if not after.classes.all_changes(before.classes, (_, _, row) => row is not none) {
    return after.learners.all().values().all(stored => after.has_class_of(stored, reader))
  }

  after.learners.all_changes(before.learners, (_, _, row) => {
    after.has_class_of(row else return true, reader)
  })
}

fn State.has_class_of(self, stored: Private<Learner>, reader: Reader) -> Bool {
  @classes.has(stored.read(reader)?.class_id else return true)
}

inline fn are_changes_filed(before: State, after: State, reader: Reader) -> Bool {
  after.learners.all_changes(before.learners, (id, _, row) => {
    row is some(stored) and stored.read(reader)?.id == id
  })
    and after.log.all_changes(before.log, (number, old_row, row) => {
      old_row is none and row is some(stored) and after.has_filed(number, stored, reader)
    })
}

fn State.has_filed_every_row(self, reader: Reader) -> Bool {
  require reader.owner == center
  claim if result { @has_valid_learners() and @has_valid_log() }

  @learners.all().to_list().all(((id, stored)) => stored.read(reader)?.id == id)
    and @log.all().to_list().all(((number, stored)) => @has_filed(number, stored, reader))
}

fn State.has_filed(self, number: Int, stored: Private<Entry>, reader: Reader) -> Bool {
  entry = stored.read(reader) else return false
  if entry.number != number { return false }
  replaced = @log.get(entry.replaces() else return true) else return false
  replaced.read(reader) is some(original) and entry.can_replace(original)
}
