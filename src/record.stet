// All that a learner may see. Staff see the same for any learner.
import time { Date }
import ./attendance { Evening }
import ./entries { Entry }
import ./gaps { Status }
import ./roll { Learner }
import ./state { State }
import ./whole_log

pub data RecordTopic { key title: Text, summary: Text, status: Status }

pub data Record {
  name: Text,
  class: Text?,
  next_lesson: Text?,
  topics: List<RecordTopic>,
  evenings: List<Evening>,
}

// Whether it has the learner's own name, gaps and attendance, by all that the log says.
pub spec fn is_true_record(db: State, learner: Learner, shown: Record) -> Bool {
  shown.name == learner.name
    and has_true_gaps(db, learner, shown.topics)
    and has_true_attendance(db, learner, shown.evenings)
}

spec fn has_true_gaps(db: State, learner: Learner, shown: [RecordTopic]) -> Bool {
  shown.size == db.topics.size and every at, topic in db.topics {
    shown[at].title == topic.title
      and shown[at].summary == topic.summary
      and (shown[at].status is :gap | :urgent_gap) == whole_log.has_gap(db, learner, topic.id)
      and (shown[at].status is :received) == whole_log.has_received(db, learner.id, topic.id)
  }
}

spec fn has_true_attendance(db: State, learner: Learner, shown: [Evening]) -> Bool {
  every date: Date {
    (any it in shown { it.date == date and it.was_here }) == whole_log.came(db, learner.id, date)
  }
}

pub fn Record.new(db: State, learner: Learner, log: [Entry]) -> Record {
  claim if db.is_valid() and whole_log.has_all_about(db, learner, log) {
    is_true_record(db, learner, result)
  }

  // Its urgent gaps and evenings are just those that the proved rules give.
  spec so_far = db.progress_after(log)
  claim every at, topic in db.topics {
    result.topics[at].status == so_far.status(learner, topic.id)
  }

  claim result.evenings == attendance.evenings(learner, log, db.topics, db.clock())

  evenings = attendance.evenings(learner, log, db.topics, db.clock())
  proof if db.is_valid() and whole_log.has_all_about(db, learner, log) {
    whole_log.a_learners_part_is_enough(db, learner, log)
    attendance.a_departure_is_not_attendance(learner, log, evenings)
  }

  progress = db.progress_after(log)
  class = learner.class_in(db.classes.all().values())
  Record {
    name: learner.name,
    class: class.map(it => "{it.name}, {it.room}"),
    next_lesson: if class is some(theirs) { progress.next_title(theirs.id) } else { none },
    topics: db.topics.map(topic => RecordTopic {
      title: topic.title,
      summary: topic.summary,
      status: progress.status(learner, topic.id),
    }),
    evenings,
  }
}
