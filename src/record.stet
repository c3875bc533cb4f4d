// All that a learner may see. Staff see the same for any learner.
import ./attendance { Evening }
import ./entries { Entry }
import ./gaps { Status }
import ./roll { Learner }
import ./state { State }

pub data RecordTopic { key title: Text, summary: Text, status: Status }

pub data Record {
  name: Text,
  class: Text?,
  next_lesson: Text?,
  topics: List<RecordTopic>,
  evenings: List<Evening>,
}

// `log` needs all the teaching, and this learner's movements with their corrections.
pub fn Record.new(db: State, learner: Learner, log: [Entry]) -> Record {
  progress = db.progress_after(log)
  class = learner.class_in(db.classes.all().values())
  Record {
    name: learner.name,
    class: class.map(it => "{it.name}, {it.room}"),
    next_lesson: if class is some(theirs) { progress.next_title(theirs.id) } else { none },
    topics: db.topics.map(topic => RecordTopic {
      title: topic.title,
      summary: topic.summary,
      status: progress.status(learner, topic.id),
    }),
    evenings: attendance.evenings(learner, log, db.topics, db.clock()),
  }
}
