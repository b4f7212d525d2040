// The form that adds a change of hours, moves its date or removes it.
import time { Date }
import widgets/toasts
import ../rules/calendar { Day, date_of }
import ../rules/hour_sets { ChangeEdit }
import ../rules/roster { Person }
import ../state/brush
import ./form_parts { FormDialog }
import ./person_form { saved }
import ./words

// `day` is the change's own, or none for a new one.
pub view ChangeForm(person: Person, day: Day?) {
  var date: Date? = day.map(it => date_of(it))
  var mistake = ""

  fn save() {
    change: ChangeEdit = if day is some(from) { :move(from, @date) } else { :add(@date) }
    @mistake = saved(:change(change), person)
    if @mistake.is_empty() and @date is some(date) { brush.choose(:change(date.day_number())) }
  }

  fn remove(from: Day) {
    @mistake = saved(:change(:remove(from)), person)
    if @mistake.is_empty() { toasts.show("The change was removed. Undo brings it back.") }
  }

  <FormDialog title="{person.name()}’s change of hours" mistake={@mistake} on.save={save()}>
    <label>"New hours from" <input type="date" autofocus value={edit @date}/></label>
    if day is some(from) {
      <p class="muted">{words.hours_or_away(person.attendance().hours_on(from))}</p>
      <div class="row">
        <button type="button" class="small danger" on.click={remove(from)}>"Remove"</button>
      </div>
    } else {
      <p class="muted">
        "It begins as a copy of the hours in force on that date, for you to paint or type. No hours at all means that they’re away."
      </p>
    }
  </FormDialog>
}
