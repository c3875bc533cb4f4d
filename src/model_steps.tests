// The things that can happen in a generated evening. Each is done to both the server and the model,
// and the server has to accept just the calls that the model does.
import calls { Edit, Seen }
import time { Date, TimeOfDay }
import server/scenarios { wait }
import ./account { signed_in }
import ./attendance { Evening }
import ./corrections { MovementFacts, TeachingFacts }
import ./course { Title }
import ./helpers { Center }
import ./model {
  Dismissed, Enrollment, Fact, Happening, Model, Move, Subject, Teaching, class_names, people,
}
import ./model_room { Session }
import ./register
import ./roll { PersonName }
import ./saved_dismissal { DismissalId }
import ./seating { Seats, SessionId }
import ./sessions
import ./teaching
import ./topics { ListedTopic, TopicDetails }

// A choice from a list, which goes round if the list is shorter.
pub type Pick = Int where 0 <= it <= 9

pub data Lesson { class: Pick?, topic: Pick, people: [Pick; 3], is_yesterday: Bool }

pub type Step =
  | arrive(person: Pick, is_back: Bool)
  | leave(person: Pick)
  | dismiss(class: Pick, unnamed: Pick?, is_yesterday: Bool)
  | undo(class: Pick, dismissal: Pick?)
  | teach(Lesson)
  | strike_out(is_move: Bool, fact: Pick)
  | correct_move(fact: Pick, person: Pick?, is_flipped: Bool, minutes_ago: Pick?)
  | correct_teaching(fact: Pick, lesson: Lesson)
  | plan(class: Pick, topic: Pick)
  | enroll(person: Pick, class: Pick?)
  | add_topic(need: Pick)
  | toggle_need(topic: Pick, need: Pick)
  | move_topic(topic: Pick, place: Pick)
  | remove_topic(topic: Pick)
  | pass_minutes(Pick)
  | go_to_closing
  | room(RoomStep)

// With no people, a session starts or finishes with its form's own ticks.
pub type RoomStep =
  | start(topic: Pick, people: [Pick; 2]?)
  | add(person: Pick)
  | send_back(person: Pick)
  | finish(people: [Pick; 2]?)
  | cancel
  | set_seats(Pick)

fn pick<T: Copy + Owned>(choices: [T], which: Pick) -> T { choices[which % choices.size] }

pub data Play { center: Center, model: Model = Model {} }

pub fn Play.take_step(edit self, step: Step) {
  titles = @model.titles()
  match step {
    :arrive(person, is_back) => @arrive(pick(people, person), is_back)
    :leave(person) => @leave(pick(people, person))
    :dismiss(class, unnamed, is_yesterday) =>
      @dismiss(pick(class_names, class), unnamed.map(it => pick(people, it)), is_yesterday)
    :undo(class, which) => @undo(pick(class_names, class), which)
    :teach(lesson) => @teach(lesson)
    :strike_out(is_move, fact) => @strike_out(@recent_fact(is_move, fact))
    :correct_move(fact, person, is_flipped, minutes_ago) =>
      @correct_move(@recent_fact(true, fact), person, is_flipped, minutes_ago)
    :correct_teaching(fact, lesson) => @correct_teaching(@recent_fact(false, fact), lesson)
    :plan(class, topic) => @plan(pick(class_names, class), pick(titles, topic))
    :enroll(person, class) => @enroll(pick(people, person), class.map(it => pick(class_names, it)))
    :add_topic(need) => @add_topic(pick(titles, need))
    :toggle_need(topic, need) => @toggle_need(topic % titles.size, pick(titles, need))
    :move_topic(topic, place) => @move_topic(topic % titles.size, place % titles.size)
    :remove_topic(topic) => @remove_topic(pick(titles, topic))
    :pass_minutes(count) => @pass(count)
    :go_to_closing => @pass(max(23 * 60 + 58 - @model.minute, 2))  // A second passes midnight.
    :room(change) => @change_room(change)
  }

  for person in model_room.in_room(@model) {
    if not @model.is_here(person) { model_room.unseat(edit @model, person) }
  }
}

// Generated lessons seldom get both classes this far. Only Ann has had Division, which Elm's next
// lesson needs and Oak's doesn't.
pub fn Play.reach_mid_course(edit self) {
  lessons: List<(Pick, Pick)> = [(0, 0), (0, 1), (0, 2), (1, 0), (1, 1)]
  for (class, topic) in lessons {
    @teach(Lesson { class, topic, people: [0; 3], is_yesterday: true })
  }
}

// Makes a call, which has to be refused with a reason if it isn't allowed. Returns `is_allowed`.
fn attempt<T>(is_allowed: Bool, call: fn() -> T fails calls.CallError) -> Bool {
  if is_allowed { expect call() succeeds } else { expect call() fails e and e.kind is :invalid }
  is_allowed
}

pub fn Play.pass(edit self, minutes: Int) {
  wait(1m * minutes)
  total = @model.minute + minutes
  @model.date = @model.date.plus_days(total / (24 * 60)) else never
  @model.minute = total % (24 * 60)

  // Staff sign in each day, since a long run would outlast their sessions.
  if total >= 24 * 60 {
    @center.admin = signed_in("admin")
    @center.tina = signed_in("tina")
  }
}

// ## Logging

fn Play.add_fact(edit self, date: Date, what: Happening) {
  @model.entry_count += 1
  @model.facts.push(Fact { number: @model.entry_count, date, what })
}

fn Play.add_move(edit self, person: Str, is_arrival: Bool) {
  move = Move { person, is_arrival, minute: @model.minute, turn: @model.entry_count }
  @add_fact(@model.date, :move(move))
}

fn Play.arrive(edit self, person: Str, is_back: Bool) {
  has_left = @model.last_moved_in(person) == false
  is_allowed = @model.class_of.has(person) and (is_back or not has_left)
  call = Server.register.arrive(@center.learner[person], is_back)
  if attempt(is_allowed, () => @center.tina.send(call)) { @add_move(person, true) }
}

fn Play.leave(edit self, person: Str) {
  is_allowed = not @model.moves(person, @model.date).is_empty()
  call = Server.register.leave(@center.learner[person])
  if attempt(is_allowed, () => @center.tina.send(call)) { @add_move(person, false) }
}

fn Play.teaching_for(self, lesson: Lesson) -> Teaching {
  Teaching {
    class: lesson.class.map(it => pick(class_names, it)),
    title: pick(@model.titles(), lesson.topic),
    people: people.filter(person => lesson.people.any(it => pick(people, it) == person)),
  }
}

fn Play.date_for(self, lesson: Lesson) -> Date {
  @model.date.plus_days(if lesson.is_yesterday { -1 } else { 0 }) else never
}

fn Play.teach(edit self, lesson: Lesson) {
  taught = @teaching_for(lesson)
  class = taught.class else {
    _ = @center.catch_up(taught.title, taught.people)
    return @add_fact(@model.date, :teaching(taught))
  }

  (date, ids) = (@date_for(lesson), taught.people.map(it => @center.learner[it]))
  call = Server.teaching.log_lesson(@center.class[class], @center.topic[taught.title], ids, date)
  _ = @center.tina.send(call)
  @add_fact(date, :teaching(taught))
}

fn Play.plan(edit self, class: Str, title: Str) {
  call = Server.teaching.choose_next_lesson(@center.class[class], @center.topic[title])
  is_allowed = not @model.has_covered(class, title)
  if attempt(is_allowed, () => @center.tina.send(call)) { @model.plans[class] = title }
}

// ## Dismissals

// The question names everyone at the center, or all but one, whatever their class.
fn Play.dismiss(edit self, class: Str, unnamed: Text?, is_yesterday: Bool) {
  named = people.filter(it => it != unnamed)
  going = named.filter(it => {
    @model.class_of.get(it) == class
      and @model.is_here(it)
      and not model_room.in_room(@model).has(it)
  })

  date = @model.date.plus_days(-Int(is_yesterday)) else never
  is_allowed = going.size > 0 and not is_yesterday
  if not attempt(is_allowed, () => @center.dismiss(class, named, evening: date)) { return }

  var numbers = List<Int>()
  for person in going {
    @add_move(person, false)
    numbers.push(@model.entry_count)
  }

  id = Int((@center.sheet(class).dismissal else never).id)
  @model.dismissals.push(Dismissed { id, class, date, minute: @model.minute, numbers })
}

// With no choice, this names the class's last dismissal, however long ago that was.
fn Play.undo(edit self, class: Str, which: Pick?) {
  ids = @model.dismissals.filter(it => which is not none or it.class == class).map(it => it.id)
  id = if ids.is_empty() { 0 } else { pick(ids.reversed(), which else 0) }
  last = @model.last_dismissal_tonight(class)
  is_allowed =
    last is some(at) and @model.dismissals[at].id == id and not @model.dismissals[at].is_undone
  if not attempt(is_allowed, () => @center.undo(class, DismissalId(id))) { return }

  position = last else never
  @model.dismissals[position].is_undone = true
  for number in copy @model.dismissals[position].numbers {
    at = @model.facts.find_where(it => it.number == number) else continue
    fact = @model.facts[at]
    @revise(at, fact.date, fact.what, is_struck: true)
  }
}

// ## The side room

// While the room is free, each call names the session that ended last.
fn Play.change_room(edit self, step: RoomStep) {
  id = SessionId(@model.room.open?.id else @model.room.ended.last()?.id else 0)
  match step {
    :start(topic, chosen) =>
      @start_session(pick(@model.titles(), topic), chosen.map(it => names_of(it)))
    :add(person) => @add_to_session(id, pick(people, person))
    :send_back(person) => @send_back(id, pick(people, person))
    :finish(chosen) => @finish_session(id, chosen.map(it => names_of(it)))
    :cancel => if attempt(
      @model.room.open is not none,
      () => @center.tina.send(Server.sessions.cancel(id)),
    ) {
      model_room.end(edit @model)
    }
    :set_seats(count) => {
      @model.room.seats = count % 4 + 1
      @center.set_seats(Seats.of(@model.room.seats) else never)
    }
  }
}

fn names_of(picks: [Pick]) -> List<Text> { picks.map(it => pick(people, it)) }

fn Play.start_session(edit self, title: Str, chosen: List<Text>?) {
  group = chosen else model_room.first_picks(@model, title)
  is_allowed =
    @model.room.open is none and group.size > 0 and model_room.may_take(@model, title, group)
  if not attempt(is_allowed, () => @center.start_session(title, group)) { return }

  id = Int((@center.session() else never).id)
  @model.room.open = Session { id, title, date: @model.date, minute: @model.minute }
  for person in group { model_room.seat(edit @model, person) }
}

fn Play.add_to_session(edit self, id: SessionId, person: Str) {
  is_allowed = @model.room.open is some(session)
    and session.date == @model.date
    and model_room.may_take(@model, session.title, [person])
  if attempt(is_allowed, () => @center.add_to(id, person)) { model_room.seat(edit @model, person) }
}

fn Play.send_back(edit self, id: SessionId, person: Str) {
  is_allowed = model_room.in_room(@model).has(person)
  if attempt(is_allowed, () => @center.send_back(id, person)) {
    model_room.unseat(edit @model, person)
  }
}

fn Play.finish_session(edit self, id: SessionId, chosen: List<Text>?) {
  listed = model_room.listed(@model)
  group = chosen
    else listed.filter(it => model_room.in_room(@model).has(it) or model_room.went_home(@model, it))
  taught = listed.filter(it => group.has(it))
  if not attempt(group.size > 0 and taught.size == group.size, () => @center.finish(id, group)) {
    return
  }

  Session { title, date, .. } = copy (@model.room.open else never)
  @add_fact(date, :teaching(Teaching { class: none, title, people: taught }))
  model_room.end(edit @model)
}

// ## Corrections

// Returns a fact's position. Every evening begins with some of each kind.
fn Play.recent_fact(self, is_move: Bool, which: Pick) -> Int {
  positions = List.filled_by(@model.facts.size, at => Int(at)).reversed()
  pick(positions.filter(at => (@model.facts[at].what is :move(_)) == is_move), which)
}

fn Play.revise(edit self, at: Int, date: Date, take what: Happening, is_struck: Bool = false) {
  @model.entry_count += 1
  @model.former.push(@model.facts[at])
  @model.facts[at] = Fact { number: @model.entry_count, date, what, is_struck }
}

fn Play.strike_out(edit self, at: Int) {
  fact = @model.facts[at]
  call = Server.corrections.strike_out(fact.number, "No")
  if attempt(not fact.is_struck, () => @center.tina.send(call)) {
    @revise(at, fact.date, fact.what, is_struck: true)
  }
}

fn Play.correct_move(edit self, at: Int, person: Pick?, is_flipped: Bool, minutes_ago: Pick?) {
  fact = @model.facts[at]
  :move(was) = fact.what else never
  var move = Move { ..was, is_arrival: was.is_arrival != is_flipped }
  if person is some(which) { move.person = pick(people, which) }
  if minutes_ago is some(count) { move.minute = max(@model.minute - count, 0) }

  // It stays on the same side of the other moves in its new minute.
  if move.minute != was.minute {
    move.turn = if move.minute > was.minute { -1 } else { 9999 }
  }

  facts = MovementFacts {
    learner_id: @center.learner[move.person],
    direction: if move.is_arrival { :arrived } else { :left },
    time: helpers.at(0, move.minute),
  }

  call = Server.corrections.correct_movement(fact.number, facts, "A slip")
  var after = copy self
  after.revise(at, fact.date, :move(move))
  is_only_time = not fact.is_struck and move.person == was.person and not is_flipped
  is_brought_back =
    @model.last_moved_in(was.person) == false and after.model.last_moved_in(was.person) == true
  is_allowed = (fact.is_struck or move != was) and not (is_only_time and is_brought_back)
  if attempt(is_allowed, () => @center.tina.send(call)) { @model = after.model }
}

fn Play.correct_teaching(edit self, at: Int, lesson: Lesson) {
  (fact, date, taught) = (@model.facts[at], @date_for(lesson), @teaching_for(lesson))
  facts = TeachingFacts {
    evening: date,
    topic_id: @center.topic[taught.title],
    class_id: taught.class.map(it => @center.class[it]),
    learner_ids: taught.people.map(it => @center.learner[it]),
  }

  call = Server.corrections.correct_teaching(fact.number, facts, "A slip")
  is_allowed = fact.is_struck or date != fact.date or fact.what != :teaching(taught)
  if attempt(is_allowed, () => @center.tina.send(call)) { @revise(at, date, :teaching(taught)) }
}

// ## The coordinator's changes

fn Play.enroll(edit self, person: Str, class: Text?) {
  // Whatever the model says, this must leave their earlier evenings alone.
  before = @earlier_evenings(person)
  @center.move(PersonName.of(person) else never, class)
  expect @earlier_evenings(person) == before

  @model.enrollments.push(Enrollment { person, class, date: @model.date })
  if class is some(name) {
    @model.class_of[person] = name
  } else {
    _ = @model.class_of.swap_remove(person)
  }
}

fn Play.earlier_evenings(self, person: Str) -> List<Evening> {
  @center.record_of(person).evenings.filter(it => it.date < @model.date)
}

fn Play.listed(self, title: Str) -> ListedTopic {
  @center.admin.send(Server.topics.list()).first_where(it => it.details.title == title) else never
}

fn is_teachable(subjects: [Subject]) -> Bool {
  var known = List<Text>()
  for subject in subjects {
    if not subject.needs.all(it => known.has(it)) { return false }
    known.push(subject.title)
  }

  true
}

fn Play.add_topic(edit self, need: Str) {
  title = Title.of("Topic {@center.topic.size + 1}") else never
  details = TopicDetails { title, needs: [@center.topic[need]] }
  @center.topic[title] = @center.admin.send(Server.topics.add(details))
  @model.course.push(Subject { title, needs: [need] })
}

fn Play.toggle_need(edit self, at: Int, need: Str) {
  Subject { title, needs } = @model.course[at]
  var changed = copy @model.course
  changed[at].needs = if needs.has(need) {
    needs.filter(it => it != need)
  } else {
    needs + [Text(need)]
  }

  ListedTopic { id, details } = @listed(title)
  edited = TopicDetails { ..details, needs: changed[at].needs.map(it => @center.topic[it]) }
  call = Server.topics.update(id, Edit.of(details, edited))
  if attempt(is_teachable(changed), () => @center.admin.send(call)) { @model.course = changed }
}

fn Play.move_topic(edit self, at: Int, place: Int) {
  var changed = copy @model.course
  moved = changed.remove(at)
  before = changed.get(place).map(it => @center.topic[it.title])
  call = Server.topics.move(@center.topic[moved.title], before)
  changed.insert(place, moved)
  if attempt(is_teachable(changed), () => @center.admin.send(call)) { @model.course = changed }
}

fn Play.remove_topic(edit self, title: Str) {
  rest = @model.course.filter(it => it.title != title)
  is_logged =
    (@model.facts + @model.former).any(it => it.what is :teaching(taught) and taught.title == title)
  call = Server.topics.remove(Seen.of(@listed(title)))
  if attempt(is_teachable(rest) and not is_logged, () => @center.admin.send(call)) {
    @model.course = rest
    @model.plans.retain((_, chosen) => chosen != title)
  }
}
