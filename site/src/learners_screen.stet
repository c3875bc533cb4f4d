// The staff's list of learners, and the screen for each one.
import icons { Icon }
import extra/data_table { DataTable }
import ../../src/account
import ../../src/classes
import ../../src/learners
import ../../src/roll { LearnerId }
import ./gap_badge { GapBadges }
import ./layout { Screen }
import ./learner_forms { LearnerEditor, NewLearnerDialog }
import ./record_view { RecordView }
import ./sign_in_panel { SignInPanel }

view LearnersScreen() at "/learners" in Screen {
  live me = await Server.account.me()
  live listed = await Server.learners.list()
  live class_list = await Server.classes.list()
  live columns = [
    data_table.column("details.name", "Name"),
    data_table.column("class_name", "Class", filter: true),
    data_table.column("gap_count", "Gaps", cell_class: "wide-only"),
    data_table.column("missed", "Missed topics", cell_class: "wrap", has_data: false),
    data_table.actions_column("Actions"),
  ]
  live table = data_table.table(@listed, learner => "{learner.id}", @columns)
  var is_adding = false
  var edited_id: LearnerId? = none

  <title>"Learners"</title>
  <header>
    <h1>"Learners"</h1>
    if @me.role is :coordinator {
      if @class_list.is_empty() {
        <a class="button primary" href="/setup/classes">"Add a class first"</a>
      } else {
        <button class="primary" on.click={@is_adding = true}>"Add a learner"</button>
      }
    }
  </header>
  <DataTable table={@table} label="Learners" empty="There are no learners yet.">
    view cell(learner, field) {
      match field {
        "details.name" => <a class="row-link" href="/learners/{learner.id}">
          {learner.details.name}
        </a>
        "missed" => <GapBadges gaps={learner.gaps}/>
        "actions" => if @me.role is :coordinator {
          <button
            class="ghost icon"
            aria-label="Edit {learner.details.name}"
            on.click={@edited_id = learner.id}
          >
            <Icon name={icons.pencil}/>
          </button>
        }
        else => "{@table.cell_text(learner, field)}"
      }
    }
  </DataTable>
  if @is_adding {
    <NewLearnerDialog choices={@class_list} on.close={@is_adding = false}/>
  }
  if @listed.first_where(it => it.id == @edited_id) is some(learner) {
    <LearnerEditor learner={learner} choices={@class_list} on.close={@edited_id = none}/>
  }
}

view LearnerScreen(id: LearnerId) at "/learners/{id}" in Screen {
  live me = await Server.account.me()
  live shown = await Server.learners.record_of(id)

  <title>{@shown.name}</title>
  <header>
    <hgroup><h1>{@shown.name}</h1><p>{@shown.class else "Withdrawn"}</p></hgroup>
    if @me.role is :coordinator { <SignInPanel id={id}/> }
  </header>
  <RecordView shown={@shown}/>
}
