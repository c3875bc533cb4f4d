// The parts that forms share.
import text_search
import widgets/combobox { Option }
import ../../src/roll { LearnerId }

// An input and its label. If what's typed is refused, Stet puts the reason after the label, inside
// the div.
pub view Field(label: Str, ...input) {<div><label>{label} <input .../></label></div>}

pub view DialogButtons(submit: Str = "Save", is_ready: Bool = true, on.cancel) {
  <footer>
    <button type="button" on.click={on.cancel()}>"Cancel"</button>
    <button class="primary" disabled={not is_ready}>{submit}</button>
  </footer>
}

pub view LearnerTick(id: LearnerId, edit ticked: List<LearnerId>, children: view()) {
  <label class="tick">
    <input
      type="checkbox"
      checked={@ticked.has(id)}
      on.change={
        @ticked.retain(other => other != id)
        if checked { @ticked.push(id) }
      }
    />
    children()
  </label>
}

// What's typed in a LearnerPicker, and hasn't been picked.
pub data Unpicked { text: Text = "", has_stopped_save: Bool = false }

// A form asks this before it saves, since a typed name looks as if it has been entered.
pub fn Unpicked.stops_save(edit self) -> Bool {
  @has_stopped_save = not @text.is_blank()
  @has_stopped_save
}

// Picks learners by typing their names. Each option's value is a learner's id. Anyone in `chosen`
// who isn't among the options is left as they are.
pub view LearnerPicker(
  label: Str,
  options: [Option],
  edit chosen: List<LearnerId>,
  edit unpicked: Unpicked,
) {
  // Spaces alone offer nobody, or else Enter would pick the first name in place of saving.
  live words = Text(@unpicked.text.trim())
  live is_only_spaces = @words.is_empty() and not @unpicked.text.is_empty()
  live offered =
    options.filter(it => not @is_only_spaces and text_search.contains(it.label, @words))

  // The field is empty whenever it's drawn afresh, as when its key changes.
  task start_empty { @unpicked = Unpicked {} }

  <div class="picker">
    <label for="learner-picker">{label}</label>

    // Below the field, the list of names would cover this.
    if @unpicked.has_stopped_save {
      <small class="field-error" role="alert">
        "That name hasn't been picked. Choose it from the list, or clear it."
      </small>
    }
    <combobox.MultiSelect
      id="learner-picker"
      placeholder="Type a name"
      aria-invalid={if @unpicked.has_stopped_save { "true" }}
      options={@offered}
      no_options={if @is_only_spaces { "" } else { none }}
      chosen={@chosen.filter_map(id => options.first_where(option => option.value == "{id}"))}
      on.search={@unpicked = Unpicked { text: value }}
      on.change={
        @chosen.retain(id => not options.any(option => option.value == "{id}"))
        @chosen += value.filter_map(option => option.value.to_int()).map(id => LearnerId(id))
      }
    />
  </div>
}
