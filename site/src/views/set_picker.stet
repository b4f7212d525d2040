// Which of someone's sets of hours the brush is on, and the dates that it covers.
import ../rules/hour_sets { sets_of }
import ../rules/people { Attendance }
import ../state/brush
import ./words

pub view SetPicker(attendance: Attendance) {
  live sets = sets_of(attendance)

  <div class="set-picker">
    if @sets.size == 1 {
      <p>"Hours for " <b>{words.set_dates(attendance, :first)}</b></p>
    } else {
      <label for="hours-for">"Hours for"</label>
      <select
        id="hours-for"
        value={@sets.find(brush.set) else 0}
        on.change={brush.choose(@sets[value])}
      >
        for index, set in @sets key index {
          <option value="{index}">{words.set_dates(attendance, set)}</option>
        }
      </select>
    }
  </div>
}
