// Fills an empty center with the sample course, and optionally with its people and their log.
import calls
import time { Date, TimeOfDay }
import server/backend { Tx, User }
import ./access
import ./course { Topic, TopicId }
import ./entries { Correction, Direction, Event, Movement, Teaching }
import ./roll { Class, ClassId, Learner, LearnerId }
import ./sample_data { SampleClass, SampleLearner, SampleTopic }
import ./state { State }
import ./time_zone

export query can_load(user: User, db: State) -> Bool {
  _ = access.staff_pass(user, :coordinator)
  is_empty(db)
}

export mutation load(
  user: User,
  edit db: State,
  edit tx: Tx,
  with_people: Bool,
  zone_name: Text? = none,
) {
  _ = access.staff_pass(user, :coordinator)
  if not is_empty(db) {
    fail calls.invalid("The sample can only be loaded into an empty center.")
  }

  if zone_name is some(name) { time_zone.set(edit db, name) }

  var ids = SampleIds {}
  add_course(edit db, edit ids)
  if not with_people { return }

  add_people(edit db, edit ids)
  tonight = db.clock().evening_of(tx.now)
  for class in SampleClass.all {
    for position, topic in SampleTopic.all[..class.lessons] {
      days_ago = (class.lessons - position) * 7 / 2  // The center opens twice a week.
      evening = tonight.plus_days(-days_ago) else panic("that's only weeks ago")
      log_past_lesson(edit db, tx, ids, evening, class, topic)
    }
  }

  log_tonight(edit db, tx, ids, tonight)
}

fn is_empty(db: State) -> Bool {
  db.topics.is_empty() and db.classes.size() == 0 and db.learners.size() == 0
}

// The ids that the sample's rows have been given.
data SampleIds {
  topics: Map<SampleTopic, TopicId> = Map(),
  classes: Map<SampleClass, ClassId> = Map(),
  learners: Map<Text, LearnerId> = Map(),
}

fn SampleIds.moved(self, learner: SampleLearner, direction: Direction, at: Moment) -> Event {
  :movement(Movement { learner_id: @learners[learner.name], direction, at })
}

fn SampleIds.taught(
  self,
  topic: SampleTopic,
  class: SampleClass?,
  group: [SampleLearner],
) -> Event {
  :teaching(Teaching {
    topic_id: @topics[topic],
    class_id: class.map(it => @classes[it]),
    learner_ids: group.map(it => @learners[it.name]),
  })
}

fn add_course(edit db: State, edit ids: SampleIds) {
  for topic in SampleTopic.all {
    id = TopicId(db.new_id())
    ids.topics[topic] = id
    needs = topic.needs().map(it => ids.topics[it])
    db.topics.push(Topic { id, title: topic.title, summary: topic.summary, needs })
  }

  if not course.is_in_order(db.topics) { panic("the sample course is out of order") }
}

fn add_people(edit db: State, edit ids: SampleIds) {
  for class in SampleClass.all {
    id = ClassId(db.new_id())
    ids.classes[class] = id
    db.classes.insert(id, Class { id, name: class.title, room: class.room })
  }

  for learner in sample_data.learners {
    id = LearnerId(db.new_id())
    ids.learners[learner.name] = id
    db.put_learner(Learner { id, name: learner.name, class_id: ids.classes[learner.class] })
  }
}

fn log_past_lesson(
  edit db: State,
  tx: Tx,
  ids: SampleIds,
  evening: Date,
  class: SampleClass,
  topic: SampleTopic,
) {
  opening = db.clock().moment_of(evening, TimeOfDay { hour: 18, minute: 0, second: 0, ms: 0 })
  came = sample_data.learners.filter(it => it.class == class and not it.missed.has(topic))
  for turn, learner in came {
    _ = db.append(tx, evening, ids.moved(learner, :arrived, opening + 2m * turn + 1m * Int(topic)))
  }

  _ = db.append(tx, evening, ids.taught(topic, class, came))
  for turn, learner in came {
    _ = db.append(tx, evening, ids.moved(learner, :left, opening + 2h + 1m * turn))
  }
}

// Tonight has had its arrivals, one slip that was struck out, one catch-up and one early leaver.
fn log_tonight(edit db: State, tx: Tx, ids: SampleIds, tonight: Date) {
  midnight = db.clock().moment_of(tonight, TimeOfDay.from_ms_since_midnight(0))
  for turn, learner in sample_data.learners.filter(it => it.tonight is not :away) {
    at = max(midnight, tx.now - 50m + 1m * turn)
    _ = db.append(tx, tonight, ids.moved(learner, :arrived, at))
  }

  if sample_data.learners.first_where(it => it.tonight is :away) is some(absent) {
    slip = ids.moved(absent, :arrived, tx.now)
    replaces = db.append(tx, tonight, slip)
    _ = db.append(tx, tonight, slip, Correction {
      replaces,
      reason: "Tapped the wrong name",
      is_strike_out: true,
    })
  }

  caught_up = sample_data.learners.filter(it => it.missed.has(:adding))
  _ = db.append(tx, tonight, ids.taught(:adding, none, caught_up))
  for learner in sample_data.learners.filter(it => it.tonight is :gone_home) {
    _ = db.append(tx, tonight, ids.moved(learner, :left, tx.now))
  }
}
