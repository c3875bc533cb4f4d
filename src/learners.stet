// The list of learners, which staff read and the coordinator keeps.
import calls { Edit }
import fields
import server/backend { Tx, User }
import ./access { StaffPass }
import ./gaps { Gap }
import ./names
import ./record { Record }
import ./roll { Class, ClassId, Learner, LearnerId, PersonName }
import ./state { State }

pub data LearnerDetails { name: PersonName, class_id: ClassId? }

pub data ListedLearner {
  key id: LearnerId,
  details: LearnerDetails,
  class_name: Text,
  gap_count: Int,
  gaps: List<Gap>,
}

pub ListedLearner is fields.Fields

fn details_of(learner: Learner) -> LearnerDetails {
  LearnerDetails { name: learner.name, class_id: learner.class_id }
}

export query list(user: User, db: State) -> List<ListedLearner> {
  pass = access.staff_pass(user, :volunteer)
  (classes, progress) = (access.classes(db, pass), access.progress(db, pass))
  access.learners(db, pass).map(learner => ListedLearner {
    id: learner.id,
    details: details_of(learner),
    class_name: learner.class_in(classes)?.name else "Withdrawn",
    gap_count: progress.gap_count(learner),
    gaps: progress.gaps_of(learner),
  })
}

export query record_of(user: User, db: State, id: LearnerId) -> Record {
  access.record_of(db, access.staff_pass(user, :volunteer), id)
}

export mutation add(user: User, edit db: State, edit tx: Tx, details: LearnerDetails) -> LearnerId {
  pass = access.staff_pass(user, :coordinator)
  id = LearnerId(db.new_id())
  save(edit db, pass, tx.now, Learner { id, name: details.name, class_id: none }, details.class_id)
  id
}

export mutation update(
  user: User,
  edit db: State,
  edit tx: Tx,
  id: LearnerId,
  change: Edit<LearnerDetails>,
) -> LearnerDetails {
  pass = access.staff_pass(user, :coordinator)
  saved = access.learner(db, pass, id)
  details = change.over(details_of(saved))
  save(edit db, pass, tx.now, Learner { ..saved, name: details.name }, details.class_id)

  // An account that logged entries under another name keeps that one.
  if saved.account_id is some(account_id) and db.names.get(account_id) == saved.name {
    db.names.put(account_id, details.name)
  }

  details
}

// Saves the learner, who is in `class_id` from tonight.
fn save(edit db: State, pass: StaffPass, now: Moment, take learner: Learner, class_id: ClassId?) {
  if class_id is some(id) { _ = access.class(db, pass, id) }
  learner.move_to(class_id, db.clock().evening_of(now))

  // Tutors go by names, so two learners who shared one would get each other's entries.
  others = access.learners(db, pass).filter(it => it.id != learner.id)
  if others.any(it => names.read_alike(it.name, learner.name)) {
    fail calls.invalid("Another learner has that name. Add something to tell them apart.")
  }

  db.put_learner(learner)
}
