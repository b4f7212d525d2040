// Which of someone's sets of hours the brush is on, and the dates that it covers.
import icons { Icon }
import ../rules/hour_sets { sets_of }
import ../rules/roster { Person }
import ../state/brush
import ../state/forms
import ./words

pub view SetPicker(person: Person) {
  live attendance = person.attendance()
  live sets = sets_of(@attendance)

  <div class="set-picker">
    if @sets.size == 1 {
      <p>"Hours for " <b>{words.set_dates(@attendance, :first)}</b></p>
    } else {
      <label for="hours-for">"Hours for"</label>
      <select
        id="hours-for"
        value={@sets.find(brush.set) else 0}
        on.change={brush.choose(@sets[value])}
      >
        for index, set in @sets key index {
          <option value="{index}">{words.set_dates(@attendance, set)}</option>
        }
      </select>
      if brush.set is :change(day) {
        <button class="ghost small" on.click={forms.open(:change(person, day))}>
          <Icon name={icons.pencil}/>"Move or remove"
        </button>
      }
    }
  </div>
}
