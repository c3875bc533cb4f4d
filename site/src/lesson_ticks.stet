// The lesson form's ticks, and the stages that they go through. They start afresh as the form
// opens, and whenever its evening is changed. In two stages they then wait for one answer from the
// server.
import calls { CallError }
import locale
import time { Date }
import ../../src/register { Sheet }
import ../../src/roll { ClassId, LearnerId }
import ../../src/side_room
import ../../src/teaching
import ./classroom { who_is_in_classroom }

// Tonight's ticks come from the register, which may be out of date, so the server has to say which
// of those people are in the side room. Any other evening's come from the server.
pub table Stage      | may_tick: Bool | may_save: Bool {
  no_evening         | false          | false
  finding_who_came   | false          | false
  checking_side_room | true           | false
  ready              | true           | true
}

// `ids` has everyone who is ticked, or picked from another class.
pub type Ticks {
  pub ids: List<LearnerId> = [],
  pub readonly stage: Stage,
  evening: Date?,
  from_register: List<LearnerId> = [],
}

pub fn Ticks.new(sheet: Sheet, tonight: Date, evening: Date?) -> Ticks {
  if evening is none { return Ticks { stage: :no_evening, evening } }
  if evening != tonight { return Ticks { stage: :finding_who_came, evening } }

  ids = who_is_in_classroom(sheet).map(row => row.id)
  stage = if ids.is_empty() { Stage.ready } else { :checking_side_room }
  Ticks { ids, stage, evening, from_register: ids }
}

fn Ticks.hear(edit self, answer: [LearnerId]) {
  match @stage {
    :finding_who_came => @ids = answer

    // Anyone whom the tutor has added meanwhile stays.
    :checking_side_room => @ids = @ids.filter(id => not (answer.has(id) and @from_register.has(id)))
    :no_evening | :ready => return
  }

  @stage = :ready
}

// Says where the ticks come from, and asks the server for whatever they're waiting for.
pub view TickStatus(class_id: ClassId, tonight: Date, edit ticks: Ticks) {
  <small class="muted" role="status">
    match @ticks.evening {
      none => "Choose an evening, and check the year."  // A year below 1000 reads as none.
      some(evening) if @ticks.stage is :finding_who_came => <FindWhoCame
        key={evening}
        class_id={class_id}
        evening={evening}
        ticks={edit @ticks}
      />
      some(evening) => {
        source = if evening == tonight { "who is here" } else { "who came" }
        "The ticks come from {source} on {locale.date(evening, :full)}."
      }
    }
    if @ticks.stage is :checking_side_room { <CheckSideRoom ticks={edit @ticks}/> }
  </small>
}

// Each query has a view of its own, since it's tried until it's answered, but only while that view
// is drawn. So a late reply can't tick another evening.
view FindWhoCame(class_id: ClassId, evening: Date, edit ticks: Ticks) {
  live came = Server.teaching.who_came(class_id, evening)

  "Finding who came on {locale.date(evening, :full)}…"
  <AwaitAnswer answer={@came} failure={@came.failure} ticks={edit @ticks}/>
}

view CheckSideRoom(edit ticks: Ticks) {
  live inside = Server.side_room.who_is_in()

  " Checking who is in the side room…"
  <AwaitAnswer answer={@inside} failure={@inside.failure} ticks={edit @ticks}/>
}

view AwaitAnswer(answer: List<LearnerId>?, failure: CallError?, edit ticks: Ticks) {
  task pass_on {
    restart on answer

    if answer is some(ids) { @ticks.hear(ids) }
  }

  if failure is some(refusal) { " {refusal.message}" }
}
