// The parts that forms share.
import text_search
import widgets/combobox { Option }
import ../../src/roll { LearnerId }

// An input and its label. If what's typed is refused, Stet puts the reason after the label, inside
// the div.
pub view Field(label: Str, ...input) {<div><label>{label} <input .../></label></div>}

pub view DialogButtons(submit: Str = "Save", is_ready: Bool = true, on.cancel) {
  <footer>
    <button type="button" on.click={on.cancel()}>"Cancel"</button>
    <button class="primary" disabled={not is_ready}>{submit}</button>
  </footer>
}

pub view LearnerTick(id: LearnerId, edit ticked: List<LearnerId>, children: view()) {
  <label class="tick">
    <input
      type="checkbox"
      checked={@ticked.has(id)}
      on.change={
        @ticked.retain(other => other != id)
        if checked { @ticked.push(id) }
      }
    />
    children()
  </label>
}

// Picks learners by typing their names. Each option's value is a learner's id. Anyone in `chosen`
// who isn't among the options is left as they are.
pub view LearnerPicker(label: Str, options: [Option], edit chosen: List<LearnerId>) {
  var typed = ""

  <div class="picker">
    <label for="learner-picker">{label}</label>
    <combobox.MultiSelect
      id="learner-picker"
      placeholder="Type a name"
      options={options.filter(option => text_search.contains(option.label, @typed))}
      chosen={@chosen.filter_map(id => options.first_where(option => option.value == "{id}"))}
      on.search={@typed = value}
      on.change={
        @chosen.retain(id => not options.any(option => option.value == "{id}"))
        @chosen += value.filter_map(option => option.value.to_int()).map(id => LearnerId(id))
      }
    />
  </div>
}
