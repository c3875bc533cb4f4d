// A small center for scenes to play in.
import calls { Edit }
import test_tabs { BrowserTab, css }
import time { Date, TimeOfDay }
import server/scenarios { TestClient, anonymous, checkpoint, wait }
import ./account { mailed_code, signed_in }
import ./board
import ./classes { ClassDetails }
import ./corrections { MovementFacts }
import ./course { Title, TopicId }
import ./dismissals
import ./entries { Direction }
import ./learners { LearnerDetails }
import ./logbook
import ./main { play }
import ./occupancy { OpenSession }
import ./people { invited }
import ./record { Record }
import ./register { Sheet }
import ./roll { ClassId, ClassName, LearnerId, PersonName, Room }
import ./sample
import ./saved_dismissal { DismissalId }
import ./seating { Seats, SessionId }
import ./seats
import ./sessions
import ./sign_ins
import ./teaching
import ./time_zone
import ./topics { TopicDetails }
import ./reset

// Each scene begins on this date.
pub const monday = Date { year: 2027, month: 3, day: 1 }

pub fn at(hour: Int, minute: Int) -> TimeOfDay {
  TimeOfDay.from_ms_since_midnight((hour * 60 + minute) * 60_000)
}

pub fn ticks_on(tab: BrowserTab) -> List<Text> {
  tab.texts(css(".tick")).filter(it => tab.is_checked(it))
}

pub fn unticked_on(tab: BrowserTab) -> List<Text> {
  tab.texts(css(".tick")).filter(it => not tab.is_checked(it))
}

// Tina is a tutor. The maps give ids by name.
pub data Center {
  admin: TestClient,
  tina: TestClient,
  topic: Map<Text, TopicId> = Map(),
  class: Map<Text, ClassId> = Map(),
  learner: Map<Text, LearnerId> = Map(),
}

pub fn at_center(scene: fn(Center)) { play(() => scene(small_center())) }

pub fn small_center() -> Center {
  var center = Center { admin: signed_in("admin"), tina: invited("tina", :tutor).0 }
  center.add_topic("Money", [])
  center.add_topic("Division", [])
  center.add_topic("Time", [])
  center.add_topic("Fractions", ["Division"])
  center.add_topic("Percentages", ["Fractions"])
  center.add_class("Elm", "Room 1", ["Ann", "Bo", "Cy"])
  center.add_class("Oak", "Room 2", ["Di", "Ed"])
  center
}

// Plays a scene that begins as the sample is loaded, at 19:00 on Monday 1 March 2027.
pub fn at_sample_center(scene: fn(Center)) {
  play(() => {
    wait(10h)
    scene(sample_center())
  })
}

pub fn sample_center() -> Center {
  admin = signed_in("admin")
  admin.send(Server.sample.load(true))
  Center {
    admin,
    tina: invited("tina", :tutor).0,
    topic: Map.of(admin.send(Server.topics.list()), it => (Text(it.details.title), it.id)),
    class: Map.of(admin.send(Server.classes.list()), it => (Text(it.details.name), it.id)),
    learner: Map.of(admin.send(Server.learners.list()), it => (Text(it.details.name), it.id)),
  }
}

pub fn Center.add_topic(edit self, title: Title, needs: [Text]) {
  details = TopicDetails { title, needs: needs.map(it => @topic[it]) }
  @topic[title] = @admin.send(Server.topics.add(details))
}

pub fn Center.add_class(edit self, name: ClassName, room: Room, members: [PersonName]) {
  @class[name] = @admin.send(Server.classes.add(ClassDetails { name, room }))
  for member in members { @add_learner(member, name) }
}

pub fn Center.add_learner(edit self, name: PersonName, class: Str) {
  details = LearnerDetails { name, class_id: @class[class] }
  @learner[name] = @admin.send(Server.learners.add(details))
}

pub fn Center.change_learner(self, name: Str, details: LearnerDetails) {
  id = @learner[name]
  listed = copy (@admin.send(Server.learners.list()).first_where(it => it.id == id) else never)
  _ = @admin.send(Server.learners.update(id, Edit.of(listed.details, details)))
}

// With no class, this withdraws them.
pub fn Center.move(self, name: PersonName, class: Text?) {
  @change_learner(name, LearnerDetails { name, class_id: class.map(it => @class[it]) })
}

pub fn Center.record_of(self, name: Str) -> Record {
  @tina.send(Server.learners.record_of(@learner[name]))
}

pub fn Center.head_count(self) -> Int { @tina.send(Server.board.tonight()).present }

// Invites a learner, and signs them in.
pub fn Center.sign_in(self, name: Str) -> TestClient {
  invite_learner(@admin, @learner[name], name)
}

pub fn invite_learner(admin: TestClient, id: LearnerId, name: Str) -> TestClient {
  since = checkpoint()
  admin.send(Server.sign_ins.invite(id, "{name.lower_ascii()}@example.com"))
  anonymous().send(Server.reset.set_password(mailed_code(name, since), "a-password"))
  signed_in(name.lower_ascii())
}

pub fn Center.arrive(self, names: [Text]) {
  for name in names { _ = @tina.send(Server.register.arrive(@learner[name])) }
}

pub fn Center.leave(self, name: Str) { _ = @tina.send(Server.register.leave(@learner[name])) }

// Logs a lesson, and returns its entry's number.
pub fn Center.teach(self, class: Str, topic: Str, names: [Text]) -> Int {
  @tina.send(
    Server.teaching.log_lesson(@class[class], @topic[topic], names.map(it => @learner[it]))
  )
}

pub fn Center.catch_up(self, topic: Str, names: [Text]) -> Int {
  @tina.send(Server.teaching.log_catch_up(@topic[topic], names.map(it => @learner[it])))
}

pub fn Center.ids(self, names: [Text]) -> List<LearnerId> { names.map(it => @learner[it]) }

pub fn Center.set_seats(self, count: Seats) {
  _ = @admin.send(Server.seats.update(Edit.of(@admin.send(Server.seats.count()), count)))
}

pub fn Center.set_zone(self, name: Text) {
  _ = @admin.send(Server.time_zone.update(Edit.of(@admin.send(Server.time_zone.name()), name)))
}

// It's Tina's, unless you say whose.
pub fn Center.open_register(self, class: Str, person: TestClient? = none) -> BrowserTab {
  (person else @tina).open_tab("/register?class={@class[class]}")
}

pub fn Center.open_lesson_form(self, class: Str) -> BrowserTab {
  tab = @open_register(class)
  tab.click("Log a lesson")
  tab
}

// In the sample, these are here and have missed Dividing.
pub const dividing_group: List<Text> = [
  "Amina Yusuf", "Kofi Mensah", "Grace Okafor", "Farid Rahimi",
]

pub fn Center.start_session(self, topic: Str, names: [Text]) -> SessionId {
  @tina.send(Server.sessions.start(@topic[topic], @ids(names)))
}

pub fn Center.add_to(self, id: SessionId, name: Str) {
  @tina.send(Server.sessions.add(id, @learner[name]))
}

pub fn Center.send_back(self, id: SessionId, name: Str) {
  @tina.send(Server.sessions.send_back(id, @learner[name]))
}

// Returns the number of tonight's newest entry that reads so, as in "Ann left".
pub fn Center.entry_for(self, what: Str) -> Int {
  @tina.send(Server.logbook.page()).lines.first_where(it => it.what == what)?.number else never
}

pub fn Center.strike_out(self, what: Str) {
  _ = @tina.send(Server.corrections.strike_out(@entry_for(what), "A slip"))
}

// Corrects a movement to this one, which puts back one that was struck out.
pub fn Center.correct_to(self, what: Str, name: Str, direction: Direction, time: TimeOfDay) {
  facts = MovementFacts { learner_id: @learner[name], direction, time }
  _ = @tina.send(Server.corrections.correct_movement(@entry_for(what), facts, "A slip"))
}

pub fn Center.come_back(self, name: Str) {
  _ = @tina.send(Server.register.arrive(@learner[name], true))
}

pub fn Center.finish(self, id: SessionId, names: [Text]) -> Int {
  @tina.send(Server.sessions.finish(id, @ids(names)))
}

pub fn Center.log_size(self) -> Int { @tina.send(Server.logbook.page()).lines.size }

// Returns what tonight's log says after its first `count` entries, oldest first.
pub fn Center.logged_since(self, count: Int) -> List<Text> {
  @tina.send(Server.logbook.page()).lines.reversed()[count..].map(it => it.what)
}

// Returns the people here, their open gaps, and the gaps closed tonight.
pub fn Center.figures(self) -> (Int, Int, Int) {
  shown = @tina.send(Server.board.tonight())
  (shown.present, shown.open_gaps, shown.closed_gaps)
}

// These are each class's people who are here as the sample is loaded.
pub const ash_here: List<Text> = [
  "Amina Yusuf", "Carlos Mendes", "Denise Carter", "Hung Tran", "Kofi Mensah",
]

pub const elm_here: List<Text> = [
  "Bilal Hussain", "Grace Okafor", "Lucia Romero", "Marcus Bell", "Nadia Haddad",
]

pub const oak_here: List<Text> = [
  "Esther Moyo", "Farid Rahimi", "Priya Nair", "Rosa Delgado", "Sean Doyle", "Yvonne Clarke",
]

pub fn Center.dismiss(self, class: Str, names: [Text], evening: Date = monday) -> DismissalId {
  @tina.send(Server.dismissals.dismiss(@class[class], evening, @ids(names)))
}

pub fn Center.undo(self, class: Str, id: DismissalId) {
  @tina.send(Server.dismissals.undo(@class[class], id))
}

pub fn Center.sheet(self, class: Str) -> Sheet {
  @tina.send(Server.register.tonight()).sheets.first_where(it => it.name == class) else never
}

// Returns the people here who have missed a topic, as the board lists them.
pub fn Center.group(self, title: Str) -> List<Text> {
  groups = @tina.send(Server.board.tonight()).suggestions.filter(it => it.title == title)
  groups.flat_map(it => it.shares).flat_map(it => it.names)
}

pub fn Center.session(self) -> OpenSession? { @tina.send(Server.board.tonight()).session }

pub fn Center.in_room(self) -> List<Text> { (@session() else never).occupants.map(it => it.name) }

// Logs some earlier lessons, and has everyone but Cy arrive. Elm's next lesson is then Fractions,
// which needs Division, and Oak's is Time, which needs nothing. These are the gaps:
//
//              Elm           Oak
//   Money      Ann, Bo, Cy   Di
//   Division   Bo, Cy        Ed
//   Time       Ann, Cy
//
// Entries 1 to 5 are the lessons, and 6 to 9 are the arrivals of Ann, Bo, Di and Ed.
pub fn Center.start_evening(self) {
  _ = @teach("Elm", "Money", ["Ed"])
  _ = @teach("Elm", "Division", ["Ann"])
  _ = @teach("Elm", "Time", ["Bo"])
  _ = @teach("Oak", "Money", ["Ed"])
  _ = @teach("Oak", "Division", ["Di"])
  @arrive(["Ann", "Bo", "Di", "Ed"])
}
