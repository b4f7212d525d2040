// The pieces that the forms share.
import widgets/dialog { AlertDialog }
import ../rules/calendar { Weekday }
import ../rules/hours { quarters_per_day }
import ../rules/typed_hours { Block }
import ../state/forms
import ../state/store
import ./words

// A stray click outside doesn't close this, so it can't lose what has been typed.
pub view FormDialog(title: Str, mistake: Str, on.save, children: view()) {
  <AlertDialog aria-label={title} on.close={forms.close()}>
    <form on.submit={on.save()}>
      <h2>{title}</h2>
      children()
      if not mistake.is_empty() { <p class="alert danger" role="alert">{mistake}</p> }
      <footer>
        <button type="button" on.click={forms.close()}>"Cancel"</button>
        <button class="primary">"Save"</button>
      </footer>
    </form>
  </AlertDialog>
}

pub fn opening_block() -> Block {
  open = store.daycare.open
  Block { weekdays: open.weekdays, from: open.from, to: open.to }
}

pub view BlockFields(legend: Str, edit block: Block) {
  fn set_day(changed: Weekday, is_on: Bool) {
    @block.weekdays =
      Weekday.all.filter(day => if day == changed { is_on } else { @block.weekdays.has(day) })
  }

  <fieldset>
    <legend>{legend}</legend>
    <div class="weekdays">
      for weekday in Weekday.all {
        <label>
          <input
            type="checkbox"
            checked={@block.weekdays.has(weekday)}
            on.change={set_day(weekday, checked)}
          />
          {weekday.short}
        </label>
      }
    </div>
    <div class="pair">
      <TimeField label="From" quarter={edit @block.from}/>
      <TimeField label="Until" quarter={edit @block.to}/>
    </div>
  </fieldset>
}

view TimeField(label: Str, edit quarter: Int) {
  <label>
    {label}
    <select value={edit @quarter}>
      for choice in 0..quarters_per_day { <option value="{choice}">{words.time(choice)}</option> }
      <option value="{quarters_per_day}">"Midnight"</option>
    </select>
  </label>
}
