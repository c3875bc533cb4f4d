// Fills an empty center with the sample course, and optionally with its people and their log.
import calls
import time { Date, TimeOfDay }
import server/backend { Tx, User }
import ./access
import ./center_clock { CenterClock }
import ./course { Topic, TopicId }
import ./entries { Direction, Event, Movement, Teaching }
import ./roll { Class, ClassId, Learner, LearnerId }
import ./sample_data { SampleClass, SampleLearner, SampleTopic }
import ./state { State }
import ./time_zone

export query can_load(user: User, db: State) -> Bool {
  _ = access.staff_pass(user, :coordinator)
  is_empty(db)
}

export mutation load(
  user: User,
  edit db: State,
  edit tx: Tx,
  with_people: Bool,
  zone_name: Text? = none,
) {
  _ = access.staff_pass(user, :coordinator)
  if not is_empty(db) {
    fail calls.invalid("The sample can only be loaded into an empty center.")
  }

  if zone_name is some(name) { time_zone.set(edit db, name) }

  var ids = SampleIds {}
  add_course(edit db, edit ids)
  if not with_people { return }

  add_people(edit db, edit ids)
  db.append_all(tx, history(ids, db.clock(), tx.now))
}

// For a coordinator who will write their own course. Someone else may have begun since their screen
// was drawn, and a center that's in use keeps its zone.
export mutation skip(user: User, edit db: State, zone_name: Text?) {
  _ = access.staff_pass(user, :coordinator)
  if is_empty(db) and zone_name is some(name) { time_zone.set(edit db, name) }
}

fn is_empty(db: State) -> Bool {
  db.topics.is_empty() and db.classes.size() == 0 and db.learners.size() == 0
}

// The ids that the sample's rows have been given.
data SampleIds {
  topics: Map<SampleTopic, TopicId> = Map(),
  classes: Map<SampleClass, ClassId> = Map(),
  learners: Map<Text, LearnerId> = Map(),
}

fn SampleIds.moved(self, learner: SampleLearner, direction: Direction, at: Moment) -> Event {
  :movement(Movement { learner_id: @learners[learner.name], direction, at })
}

fn SampleIds.taught(
  self,
  topic: SampleTopic,
  class: SampleClass?,
  group: [SampleLearner],
) -> Event {
  :teaching(Teaching {
    topic_id: @topics[topic],
    class_id: class.map(it => @classes[it]),
    learner_ids: group.map(it => @learners[it.name]),
  })
}

fn add_course(edit db: State, edit ids: SampleIds) {
  for topic in SampleTopic.all {
    id = TopicId(db.new_id())
    ids.topics[topic] = id
    needs = topic.needs().map(it => ids.topics[it])
    db.topics.push(Topic { id, title: topic.title, summary: topic.summary, needs })
  }

  if not course.is_in_order(db.topics) { panic("the sample course is out of order") }
}

fn add_people(edit db: State, edit ids: SampleIds) {
  for class in SampleClass.all {
    id = ClassId(db.new_id())
    ids.classes[class] = id
    db.classes.insert(id, Class { id, name: class.title, room: class.room })
  }

  for learner in sample_data.learners {
    id = LearnerId(db.new_id())
    ids.learners[learner.name] = id
    db.put_learner(Learner { id, name: learner.name, class_id: ids.classes[learner.class] })
  }
}

// Returns each event with its evening, oldest first.
fn history(ids: SampleIds, clock: CenterClock, now: Moment) -> List<(Date, Event)> {
  tonight = clock.evening_of(now)
  var events = List<(Date, Event)>()
  for class in SampleClass.all {
    for position, topic in SampleTopic.all[..class.lessons] {
      days_ago = (class.lessons - position) * 7 / 2  // The center opens twice a week.
      evening = tonight.plus_days(-days_ago) else panic("that's only weeks ago")
      opening = clock.moment_of(evening, TimeOfDay { hour: 18, minute: 0, second: 0, ms: 0 })
      events += past_lesson(ids, opening, class, topic).map(event => (evening, event))
    }
  }

  midnight = clock.moment_of(tonight, TimeOfDay.from_ms_since_midnight(0))
  events += tonight_so_far(ids, max(midnight, now - 50m), now).map(event => (tonight, event))
  events.sorted_by(((evening, _)) => evening)
}

fn past_lesson(
  ids: SampleIds,
  opening: Moment,
  class: SampleClass,
  topic: SampleTopic,
) -> List<Event> {
  came = sample_data.learners.filter(it => it.class == class and not it.missed.has(topic))
  var events = List<Event>()
  for turn, learner in came {
    events.push(ids.moved(learner, :arrived, opening + 2m * turn + 1m * Int(topic)))
  }

  events.push(ids.taught(topic, class, came))
  for turn, learner in came {
    events.push(ids.moved(learner, :left, opening + 2h + 1m * turn))
  }

  events
}

// Tonight has had its arrivals, one catch-up and one early leaver.
fn tonight_so_far(ids: SampleIds, opening: Moment, now: Moment) -> List<Event> {
  everyone = sample_data.learners
  var events = List<Event>()
  for turn, learner in everyone.filter(it => it.tonight is not :away) {
    events.push(ids.moved(learner, :arrived, min(now, opening + 1m * turn)))
  }

  events.push(ids.taught(:adding, none, everyone.filter(it => it.missed.has(:adding))))
  events + everyone.filter(it => it.tonight is :gone_home).map(it => ids.moved(it, :left, now))
}
