// The board's grid of lamps, with a row for each topic and a column for each person who is here.
import ./course { TopicId }
import ./gaps { Progress }
import ./roll { Class, ClassId, Learner }

pub type Lamp = urgent_gap | gap | closed_tonight | received | to_come

// `lamps` has one for each topic, in the course's order.
pub data Column { name: Text, lamps: List<Lamp> }

// `next_row` is the position of the class's next lesson.
pub data ClassColumns { key id: ClassId, name: Text, next_row: Int?, columns: List<Column> }

pub data GapMap { titles: List<Text>, classes: List<ClassColumns> }

// `unhelped` is how things would stand without tonight's catch-ups.
pub fn GapMap.new(
  progress: Progress,
  unhelped: Progress,
  classes: [Class],
  here: [Learner],
) -> GapMap {
  topics = progress.topics
  all = classes.map(class => ClassColumns {
    id: class.id,
    name: class.name,
    next_row: next_row(progress, class.id),
    columns: here.filter(it => it.class_id == class.id).map(learner => Column {
      name: learner.name,
      lamps: topics.map(topic => lamp(progress, unhelped, learner, topic.id)),
    }),
  })

  GapMap {
    titles: topics.map(it => Text(it.title)),
    classes: all.filter(it => not it.columns.is_empty()),
  }
}

fn next_row(progress: Progress, class_id: ClassId) -> Int? {
  next = try progress.next_lesson(class_id)
  progress.topics.find_where(topic => topic.id == next.id)
}

fn lamp(progress: Progress, unhelped: Progress, learner: Learner, topic_id: TopicId) -> Lamp {
  match progress.status(learner, topic_id) {
    :urgent_gap => :urgent_gap
    :gap => :gap
    :received => if unhelped.has_gap(learner, topic_id) { :closed_tonight } else { :received }
    :to_come => :to_come
  }
}
