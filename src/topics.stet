// The coordinator's changes to the course.
import calls { Edit, Seen }
import server/backend { User }
import ./access { StaffPass }
import ./course { Summary, Title, Topic, TopicId }
import ./names
import ./state { State }

pub data TopicDetails { title: Title, summary: Summary = "", needs: List<TopicId> = [] }
pub data ListedTopic { key id: TopicId, details: TopicDetails }

fn listed(topic: Topic) -> ListedTopic {
  Topic { id, title, summary, needs } = topic
  ListedTopic { id, details: TopicDetails { title, summary, needs } }
}

fn TopicDetails.with_id(self, id: TopicId) -> Topic {
  if Set.of(@needs).size < @needs.size { fail calls.invalid("A prerequisite is listed twice.") }
  Topic { id, title: @title, summary: @summary, needs: @needs }
}

export query list(user: User, db: State) -> List<ListedTopic> {
  access.topics(db, access.staff_pass(user, :volunteer)).map(listed)
}

export mutation add(user: User, edit db: State, details: TopicDetails) -> TopicId {
  pass = access.staff_pass(user, :coordinator)
  id = TopicId(db.new_id())
  check_title_is_free(db, pass, id, details.title)
  save(edit db, pass, access.topics(db, pass) + [details.with_id(id)])
  id
}

export mutation update(
  user: User,
  edit db: State,
  id: TopicId,
  change: Edit<TopicDetails>,
) -> TopicDetails {
  pass = access.staff_pass(user, :coordinator)
  details = change.over(listed(access.topic(db, pass, id)).details)
  check_title_is_free(db, pass, id, details.title)
  edited = details.with_id(id)
  save(edit db, pass, access.topics(db, pass).map(it => if it.id == id { edited } else { it }))
  details
}

// Puts a topic just before another, or else last.
export mutation move(user: User, edit db: State, id: TopicId, before: TopicId?) {
  // It never lands anywhere but where it was dropped.
  claim if succeeds {
    any at, topic in db.topics { topic.id == id and db.topics.get(at + 1)?.id == before }
  }

  pass = access.staff_pass(user, :coordinator)
  var topics = access.topics(db, pass).filter(it => it.id != id)
  place = if before is none {
    topics.size
  } else {
    topics.find_where(it => it.id == before)
      else fail calls.invalid("The course has changed. Move that topic again.")
  }

  topics.insert(place, access.topic(db, pass, id))
  save(edit db, pass, topics)
}

export mutation remove(user: User, edit db: State, seen: Seen<ListedTopic>) {
  pass = access.staff_pass(user, :coordinator)
  topic = access.topic(db, pass, seen.value.id)
  seen.check_unchanged(listed(topic))
  if db.has_taught(topic.id) {
    fail calls.invalid("{topic.title} can't be removed, since it's in the log.")
  }

  others = access.topics(db, pass).filter(it => it.id != topic.id)
  if others.first_where(it => it.needs.has(topic.id)) is some(later) {
    fail calls.invalid("{topic.title} can't be removed, since {later.title} needs it.")
  }

  save(edit db, pass, others)
}

fn check_title_is_free(db: State, pass: StaffPass, id: TopicId, title: Title) {
  if access.topics(db, pass).any(it => it.id != id and names.read_alike(it.title, title)) {
    fail calls.invalid("There's already a topic with that title.")
  }
}

fn save(edit db: State, pass: StaffPass, take topics: List<Topic>) {
  if course.first_out_of_order(topics) is some((id, need)) {
    needed = access.topic(db, pass, need)
    early = access.topic(db, pass, id)
    fail calls.invalid("{early.title} needs {needed.title}, so it has to come after it.")
  }

  db.topics = topics
}
