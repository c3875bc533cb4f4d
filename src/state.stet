// What the server saves, and the rules that it follows. Rows are held in memory, and each change is
// synced to a log on disk before the reply is sent.
import server/members
import server/private_rows { Private }
import server/saved_state
import server/store
import ./center_clock { CenterClock }
import ./course { Topic }
import ./roles { Role }
import ./roll { Class, ClassId, Learner, LearnerId, PersonName }

// The owner of every private row. access.stet decides who may look inside them.
pub const center = "center"

pub data LearnerIndexes { account: store.Index<Text> }

pub LearnerIndexes is store.Indexes<LearnerId, Private<Learner>> {
  fn add_keys(edit self, _id: LearnerId, stored: Private<Learner>) {
    if stored.read_for_index(@account).account_id is some(id) { @account.add_unique(id) }
  }
}

pub type State {
  // By account id. Show these to others, and not email addresses.
  pub names: store.Table<Text, PersonName> = store.Table(),
  pub zone_name: Text = "UTC",
  pub topics: List<Topic> = [],
  pub classes: store.Table<ClassId, Class> = store.Table(),
  pub learners: store.Table<LearnerId, Private<Learner>, store.InMemory, LearnerIndexes> =
    store.Table(),
  last_id: Int = 0,
}

pub fn State.clock(self) -> CenterClock { CenterClock(@zone_name) }

// An id is never used again, so a screen that's out of date can't reach the wrong row.
pub fn State.new_id(edit self) -> Int {
  @last_id += 1
  @last_id
}

pub fn State.put_learner(edit self, learner: Learner) {
  @learners.put(learner.id, Private(center, learner))
}

pub State is store.Tables

pub const database = saved_state.Database<State>.new()

// Users sign in with an email address that they've shown is theirs. Their session is in a cookie.
pub const store_options: saved_state.Options = saved_state.Options {
  members: members.Options {
    token_transport: :cookie,
    names: :confirmed_emails,
    // This lets a coordinator who leaves be removed by another.
    top_role: Role.coordinator.rank(),
  },
}

pub State is saved_state.Stored {
  keeps_members = true
  keeps_jobs = true
  staff_role = Role.coordinator.rank()  // An export that takes `Staff` manages accounts.

  // This runs after every change, whichever mutation made it. If a rule is broken, nothing is
  // saved. `stet prove` shows that no mutation can break one that has a `proved require`.
  fn rules(before: State, after: State, edit tx: saved_state.Tx) {
    State { names, zone_name, topics, classes, learners, last_id: _ } = after
    is_coordinator = tx.role >= Role.coordinator.rank()

    only_own_name = names.all_changes(before.names, (member_id, _, _) => member_id == tx.user_id)
    tx.guard_rule("only a coordinator sets someone else's name", only_own_name or is_coordinator)

    same_setup = zone_name == before.zone_name
      and topics == before.topics
      and classes.all_changes(before.classes, (_, _, _) => false)
      and learners.all_changes(before.learners, (_, _, _) => false)
    kept_setup =
      tx.keeps_rule("only a coordinator sets up the center", is_coordinator or same_setup)
    proved require kept_setup

    nobody_removed = learners.all_changes(before.learners, (_, _, row) => row is not none)
    kept_learners = tx.keeps_rule("a learner is never removed", nobody_removed)
    proved require kept_learners
  }

  // These hold of all the rows, so a new release also tests them on the rows that it starts with.
  fn invariants(before: State, after: State, edit checks: saved_state.Checks) {
    is_in_order = after.topics == before.topics or course.is_in_order(after.topics)
    kept_order = checks.keeps_rule("a topic comes after everything that it needs", is_in_order)
    proved require kept_order
  }
}
