// The forms for a child's or the helper's details and hours.
import icons { Icon }
import widgets/toasts
import ../rules/calendar { date_of }
import ../rules/editing { Edit }
import ../rules/entry { Entry, Role }
import ../rules/hour_sets { SetId, hours_of }
import ../rules/roster { Person, PersonId }
import ../rules/typed_hours { Effect }
import ../state/brush
import ../state/forms
import ../state/store
import ./form_parts { BlockFields, FormDialog, opening_block }
import ./words

pub table add_label(role: Role) -> Str {
  :booked  => "Add a child"
  :waiting => "Add a family"
  :helper  => "Add your helper"
}

fn close_and_pick(id: PersonId) {
  brush.pick(id)
  forms.close()
}

pub view NewPersonForm(role: Role) {
  var typed = Entry { role, first_day: date_of(store.today) }
  var block = opening_block()
  var mistake = ""

  fn save() {
    person = @typed.to_person(0, @block.hours(), store.today) catch e {
      @mistake = e.message
      return
    }

    @mistake = @block.mistake()
    if not @mistake.is_empty() { return }
    match store.change(it => roster.add(edit it, person)) {
      some(id) => close_and_pick(id)
      none => @mistake = "Another tab has just added a helper, and the page plans for only one."
    }
  }

  <FormDialog title={add_label(role)} mistake={@mistake} on.save={save()}>
    <EntryFields typed={edit @typed}/>
    <BlockFields legend="Usual hours, which you can repaint later" block={edit @block}/>
  </FormDialog>
}

// Returns why the form can't be saved, or else closes it.
pub fn saved(wanted: Edit, person: Person) -> Text {
  today = store.today
  store.change(it => wanted.save(edit it, person, today)) catch e { return e.message }
  close_and_pick(person.id())
  ""
}

pub view DetailsForm(person: Person) {
  var typed = Entry.of(person)
  var to_waiting = false
  var mistake = ""

  fn save() { @mistake = saved(:details(@typed, @to_waiting), person) }

  fn remove() {
    @mistake = saved(:removal, person)
    if @mistake.is_empty() {
      toasts.show("{person.name()} was removed. Undo brings them back.")
    }
  }

  <FormDialog title="{person.name()}’s details" mistake={@mistake} on.save={save()}>
    <EntryFields typed={edit @typed}/>
    if person is :booked(_) {
      <label><input type="checkbox" checked={edit @to_waiting}/>"Move to the waiting list"</label>
    }
    if @to_waiting and not person.attendance().changes.is_empty() {
      <p class="hint">
        "A waiting family asks for one set of hours, so their changes will go. They keep the hours that they have today, or on their first day if that’s later."
      </p>
    }
    <div class="row">
      <button type="button" class="small danger" on.click={remove()}>"Remove"</button>
    </div>
  </FormDialog>
}

view EntryFields(edit typed: Entry) {
  live is_child = @typed.role != :helper

  <div class="pair">
    <label>
      if @is_child { "Child’s name" } else { "Name" }
      <input autofocus autocomplete="off" maxlength="30" value={edit @typed.name}/>
    </label>
    if @is_child {
      <label>"Birth or due date" <input type="date" value={edit @typed.born}/></label>
    }
  </div>
  <div class="pair">
    <label>
      if @typed.role == :waiting { "First day wanted" } else { "First day" }
      <input type="date" value={edit @typed.first_day}/>
    </label>
    <label>"Last day, if known" <input type="date" value={edit @typed.last_day}/></label>
  </div>
  if @is_child {
    <label>
      "Note"
      <input
        maxlength="200"
        placeholder="A parent’s name or phone number"
        value={edit @typed.note}
      />
    </label>
  }
}

// This does with a keyboard what the lanes do with a pointer.
pub view HoursForm(person: Person, set: SetId) {
  var block = opening_block()
  var effect = Effect.replace
  var mistake = ""

  // Another tab may alter the dates that the set covers, or take the set away.
  live attendance = (roster.find(store.daycare, person.id()) else person).attendance()

  fn save() {
    @mistake = @block.mistake()
    if @mistake.is_empty() { @mistake = saved(:hours(set, @effect, @block), person) }
  }

  <FormDialog title="{person.name()}’s hours" mistake={@mistake} on.save={save()}>
    if hours_of(@attendance, set) is some(hours) {
      if person is :waiting(_) {
        <p class="muted">{words.hours(hours)}</p>
      } else {
        <p class="muted">
          <b>"{words.set_dates(@attendance, set)}:"</b> " {words.hours_or_away(hours)}"
        </p>
      }
    }
    <BlockFields legend="Days and times" block={edit @block}/>
    <label>
      "On those days"
      <select value={edit @effect}>
        for choice in Effect.all { <option value={choice.name}>{choice.label}</option> }
      </select>
    </label>
  </FormDialog>
}

pub view AddButton(role: Role) {
  <button class="ghost small" on.click={forms.open(:new_person(role))}>
    <Icon name={icons.plus}/>{add_label(role)}
  </button>
}
