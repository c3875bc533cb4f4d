// Plays generated evenings against the server, and compares its replies with those of the model.
import test_tabs
import server/scenarios { kill, start }
import ./account
import ./attendance { Evening }
import ./board
import ./gaps { Gap }
import ./helpers { Center, at_center }
import ./learners
import ./model { people }
import ./model_replies
import ./model_room
import ./model_steps { Lesson, Pick, Play, RoomStep, Step }
import ./register
import ./side_room { CurrentSession, expect_forms }

// Asking for every record and every catch-up would be slow, so they take turns.
fn expect_agreement(play: Play, turn: Int) {
  Play { center, model } = play
  staff = center.tina
  expect staff.send(Server.board.tonight()) == model_replies.board_of(model, center)
  expect staff.send(Server.register.tonight()) == model_replies.register_of(model, center)

  (person, title) = (people[turn % people.size], model.course[turn % model.course.size].title)
  expect staff.send(Server.learners.record_of(center.learner[person]))
    == model_replies.record_of(model, person)
  expect staff.send(Server.side_room.catch_up(center.topic[title])).candidates
    == model_replies.candidates(model, center, title)
  expect_room_agreement(play, title)
}

fn expect_room_agreement(play: Play, title: Str) {
  Play { center, model } = play
  staff = center.tina
  group = staff.send(Server.side_room.group(center.topic[title]))
  expect group.queue.map(it => it.name) == model_room.queue(model, title)
  expect group.first_picks == center.ids(model_room.first_picks(model, title))
  expect staff.send(Server.side_room.who_is_in()) == center.ids(model_room.in_room(model))

  current = staff.send(Server.side_room.current())
  expect (current is none) == (model.room.open is none)
  CurrentSession { shown, attendees, waiting } = current else return
  expect attendees.sorted_by(it => it.name) == model_replies.attendees(model, center)
  expect waiting.map(it => it.name) == model.group(shown.title)
    .filter(it => shown.is_running and not model_room.in_room(model).has(it))
}

test "the server matches the model after every step, and after a restart" (
  is_mid_course: Bool,
  earlier: [Lesson; 5],
  steps: List<Step>,
) with scenarios {
  set_time_limit(10m)
  at_center(center => {
    var play = Play { center }
    for person in 0..5 { play.take_step(:arrive(person, false)) }
    if is_mid_course { play.reach_mid_course() }
    for turn, step in earlier.map(it => Step.teach(it)) + steps {
      play.take_step(step)
      expect_agreement(play, turn)
    }

    kill()
    start([])
    for turn in 0..people.size { expect_agreement(play, turn) }
    expect play.center.tina.send(Server.learners.list()).map(it => it.gaps)
      == people.map(it => model_replies.gaps_of(play.model, play.center, it))
    expect play.center.sign_in("Bo").send(Server.account.my_record())
      == model_replies.record_of(play.model, "Bo")
  })
}

// The test above seldom corrects one person's movements twice. These steps are all about the door,
// and nearly all about Ann.
type DoorStep =
  | arrive(is_back: Bool)
  | leave
  | strike_out(fact: Pick)
  | retime(fact: Pick, minutes_ago: Pick)
  | correct(fact: Pick, is_bo: Bool, is_flipped: Bool, minutes_ago: Pick?)
  | pass_a_minute

fn DoorStep.step(self) -> Step {
  match self {
    :arrive(is_back) => :arrive(0, is_back)
    :leave => :leave(0)
    :strike_out(fact) => :strike_out(true, fact)
    :retime(fact, minutes_ago) => :correct_move(fact, none, false, minutes_ago)
    :correct(fact, is_bo, is_flipped, minutes_ago) =>
      :correct_move(fact, Pick(is_bo), is_flipped, minutes_ago)
    :pass_a_minute => :pass_minutes(1)
  }
}

test "the register and a record match the model, however movements are corrected" (
  steps: [DoorStep; 12],
) with scenarios {
  set_time_limit(10m)
  at_center(center => {
    var play = Play { center }
    visit: List<Step> = [:arrive(0, false), :pass_minutes(2), :leave(0), :pass_minutes(2)]
    for step in visit + steps.map(it => it.step()) {
      play.take_step(step)
      expect center.tina.send(Server.register.tonight())
        == model_replies.register_of(play.model, center)
      for person in people[..2] {
        expect center.record_of(person) == model_replies.record_of(play.model, person)
      }
    }
  })
}

// The first test seldom has a session open. Each of these rounds begins by starting one, if it can.
data Round { topic: Pick, steps: [(RoomStep, Upset); 3] }

type Upset =
  | arrive(person: Pick)
  | leave(person: Pick)
  | strike_out(fact: Pick)
  | correct(fact: Pick, person: Pick?, is_flipped: Bool, minutes_ago: Pick?)
  | enroll(person: Pick, class: Pick?)
  | go_to_closing

fn Upset.step(self) -> Step {
  match self {
    :arrive(person) => :arrive(person, true)
    :leave(person) => :leave(person)
    :strike_out(fact) => :strike_out(true, fact)
    :correct(fact, person, is_flipped, ago) => :correct_move(fact, person, is_flipped, ago)
    :enroll(person, class) => :enroll(person, class)
    :go_to_closing => :go_to_closing
  }
}

fn Round.all_steps(self) -> List<Step> {
  var steps: List<Step> = [:room(:start(@topic % 3, none))]
  for (change, upset) in @steps {
    steps.push(:pass_minutes(1))
    steps.push(upset.step())
    steps.push(:room(change))
  }

  steps
}

test "the side room matches the model, whoever comes and goes during a session" (rounds: [Round; 3])
    with scenarios {
  set_time_limit(10m)
  at_center(center => {
    var play = Play { center }
    for person in reverse 0..5 { play.take_step(:arrive(person, false)) }
    play.reach_mid_course()
    for turn, step in rounds.flat_map(it => it.all_steps()) {
      play.take_step(step)
      expect_agreement(play, turn)

      // Whatever the model says, nobody is in the side room who isn't in the building.
      rows = center.tina.send(Server.register.tonight()).sheets.flat_map(it => it.rows)
      expect rows.all(it => not it.is_in_side_room or it.whereabouts is :here(_))
    }
  })
}

test "the side-room screen leads to the form of each topic that anyone has a gap for" (
  lessons: [Lesson; 4],
  steps: [Step; 6],
) with scenarios, test_tabs {
  set_time_limit(10m)
  at_center(center => {
    var play = Play { center }
    for person in 0..3 { play.take_step(:arrive(person, false)) }
    tab = center.tina.open_tab("/side-room")
    for step in lessons.map(it => Step.teach(it)) + steps {
      play.take_step(step)
      tab.reload()
      expect_forms(
        tab,
        play.model.titles().filter(title => people.any(it => play.model.has_gap(it, title))),
      )
    }
  })
}

// The first test seldom undoes a dismissal. Each of these rounds tries to, after some upsets.
data HomeTime { room: RoomStep, class: Pick, unnamed: Pick?, upsets: [Upset; 2], undone: Pick? }

fn HomeTime.steps(self) -> List<Step> {
  first: List<Step> = [:room(@room), :pass_minutes(1), :dismiss(@class, @unnamed, false)]
  first + @upsets.map(it => it.step()) + [Step.pass_minutes(1), :undo(@class, @undone)]
}

test "dismissals match the model, whatever happens before they're undone" (rounds: [HomeTime; 3])
    with scenarios {
  set_time_limit(10m)
  at_center(center => {
    var play = Play { center }
    for person in 0..5 { play.take_step(:arrive(person, false)) }
    play.reach_mid_course()
    play.take_step(:room(:start(1, [1, 4])))
    for turn, step in rounds.flat_map(it => it.steps()) {
      before = gaps_and_seats(center)
      play.take_step(step)
      expect_agreement(play, turn)

      // Whatever the model says, these change nobody's gaps, and take nobody from the side room.
      if step is :dismiss(_, _, _) | :undo(_, _) { expect gaps_and_seats(center) == before }
    }
  })
}

fn gaps_and_seats(center: Center) -> List<(List<Gap>, Bool)> {
  rows = center.tina.send(Server.register.tonight()).sheets.flat_map(it => it.rows)
  rows.map(it => (it.gaps, it.is_in_side_room))
}

// The first test seldom passes midnight, or moves one person twice. These days are all about Ann.
data Day {
  lessons: [Lesson; 2],
  classes: [Pick?; 2],
  change_count: ChangeCount,
  correction: (Pick, Lesson)?,
}

type ChangeCount = Int where 0 <= it <= 2

fn Day.steps(self) -> List<Step> {
  var steps = @lessons.map(it => Step.teach(it))
  steps += @classes[..@change_count].map(it => Step.enroll(0, it))
  if @correction is some((fact, lesson)) { steps.push(:correct_teaching(fact, lesson)) }
  steps
}

test "a record goes by the class of each evening, however often that changes" (days: [Day; 5])
    with scenarios {
  set_time_limit(10m)
  at_center(center => {
    var play = Play { center }
    for day in days {
      for step in day.steps() {
        play.take_step(step)
        expect play.center.record_of("Ann") == model_replies.record_of(play.model, "Ann")
      }

      play.pass(24 * 60)
    }
  })
}

test "a record's screen says Away and Missed only of the lessons of that evening's class" (
  days: [Day; 3],
) with scenarios, test_tabs {
  set_time_limit(10m)
  at_center(center => {
    var play = Play { center }
    for day in days {
      for step in day.steps() { play.take_step(step) }
      play.pass(24 * 60)
    }

    evenings = model_replies.record_of(play.model, "Ann").evenings
    absences = evenings.count(it => not it.was_here and missed_count(it) > 0)
    screen = play.center.tina.open_tab("/learners/{center.learner["Ann"]}").screen()
    expect times_said(screen, "Away") == absences
    expect times_said(screen, "Missed") == evenings.sum(missed_count)
    expect times_said(screen, "Came") == evenings.count(it => it.was_here)
  })
}

fn missed_count(evening: Evening) -> Int { evening.notes.count(it => it is :missed(_)) }
fn times_said(screen: Str, word: Str) -> Int { screen.split_text(word).list().size - 1 }
