// Plays generated evenings against the server, and compares the board with a slow, plain model.
// The model shares no code with the server. It edits its lists in place, and keeps no log.
import time
import server/scenarios { kill, start, wait }
import ./corrections { TeachingFacts, groups }
import ./helpers { Center, at_center }
import ./register
import ./teaching

const people: List<Text> = ["Ann", "Bo", "Cy", "Di", "Ed"]
const class_of = [0, 0, 0, 1, 1]
const class_names: List<Text> = ["Elm", "Oak"]
const titles: List<Text> = ["Money", "Division", "Time", "Fractions", "Percentages"]
const depends_on: List<List<Int>> = [[], [], [], [1], [1, 3]]

type OneOfFive = Int where 0 <= it <= 4
type OneOfTwo = Int where 0 <= it <= 1

data Session { class: OneOfTwo?, topic: OneOfFive, person: OneOfFive }

type Step =
  | arrive(OneOfFive)
  | leave(OneOfFive)
  | teach(Session)
  | strike_out(OneOfFive)
  | correct(OneOfFive, Session)
  | plan(OneOfTwo, OneOfFive)

data Logged { number: Int, session: Session, counts: Bool }

data Model { here: [Bool; 5] = [true; 5], plans: [Int; 2] = [0; 2], logged: List<Logged> = [] }

fn Model.has_covered(self, class: Int, topic: Int) -> Bool {
  @logged.any(
    it => it.counts
      and it.session.topic == topic
      and (it.session.class is some(theirs) and theirs == class)
  )
}

fn Model.has_gap(self, person: Int, topic: Int) -> Bool {
  @has_covered(class_of[person], topic)
    and not @logged.any(
      it => it.counts and it.session.topic == topic and it.session.person == person
    )
}

fn Model.needs(self, class: Int, topic: Int) -> Bool {
  next = [@plans[class], 0, 1, 2, 3, 4].filter(it => not @has_covered(class, it))
  not next.is_empty() and depends_on[next[0]].has(topic)
}

fn Model.ranking(self) -> List<Text> {
  var lines = List<Text>()
  for is_urgent in [true, false] {
    for size in reverse 1..=5 {
      for topic in 0..5 {
        group = [0, 1, 2, 3, 4].filter(it => @here[it] and @has_gap(it, topic))
        if group.size == size and group.any(it => @needs(class_of[it], topic)) == is_urgent {
          lines.push("{titles[topic]}: {group.map(it => people[it]).join(" ")}")
        }
      }
    }
  }

  lines
}

// Makes the same change on the server and in the model.
fn Model.play(edit self, center: Center, step: Step) {
  match step {
    :arrive(person) => {
      _ = center.tina.send(Server.register.arrive(center.learner[people[person]], true))
      @here[person] = true
    }
    :leave(person) => {
      center.leave(people[person])
      @here[person] = false
    }
    :teach(session) =>
      @logged.push(Logged { number: teach(center, session), session, counts: true })
    :strike_out(at) => if at < @logged.size and @logged[at].counts {
      @logged[at].number = center.tina.send(Server.corrections.strike_out(@logged[at].number, "No"))
      @logged[at].counts = false
    }
    :correct(at, session) => if at < @logged.size
        and (@logged[at].session != session or not @logged[at].counts) {
      @logged[at] = Logged {
        number: correct(center, @logged[at].number, session),
        session,
        counts: true,
      }
    }
    :plan(class, topic) => if not @has_covered(class, topic) {
      center.tina.send(
        Server.teaching.choose_next_lesson(
          center.class[class_names[class]],
          center.topic[titles[topic]],
        )
      )
      @plans[class] = topic
    }
  }
}

fn teach(center: Center, session: Session) -> Int {
  (title, name) = (titles[session.topic], people[session.person])
  class = session.class else return center.catch_up(title, [name])
  center.teach(class_names[class], title, [name])
}

fn correct(center: Center, number: Int, session: Session) -> Int {
  facts = TeachingFacts {
    evening: time.Date { year: 2027, month: 2, day: 25 },
    topic_id: center.topic[titles[session.topic]],
    class_id: session.class.map(it => center.class[class_names[it]]),
    learner_ids: [center.learner[people[session.person]]],
  }

  center.tina.send(Server.corrections.correct_teaching(number, facts, "A slip"))
}

test "the board matches the model after every step, and after a restart" (
  earlier: [Session; 5],
  steps: List<Step>,
) with scenarios {
  set_time_limit(5m)
  at_center(center => {
    var model = Model {}
    center.arrive(people)
    for step in earlier.map(it => Step.teach(it)) + steps {
      model.play(center, step)
      expect groups(center) == model.ranking()
    }

    kill()
    start([])
    expect groups(center) == model.ranking()
  })
}
