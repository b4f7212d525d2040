// The row of people from which the brush is loaded.
import icons { Icon }
import ../rules/people { Child }
import ../rules/roster { Person }
import ../state/brush
import ../state/forms
import ../state/shown_week
import ../state/store
import ./lane { color_of }
import ./person_form { AddButton }
import ./words

pub view Palette() {
  live enrolled = roster.everyone(store.daycare).filter(person => person is not :waiting(_))

  <div class="people" role="group" aria-label="Whose hours to paint">
    for person in @enrolled key person.id() { <Chip person={person}/> }
    <AddButton role={:booked}/>
    if store.daycare.helper is none { <AddButton role={:helper}/> }
  </div>
  if brush.person is some(person) {
    <Details person={person}/>
  } else {
    <p class="details">
      "Begin by adding the children in your care, and your helper if you have one."
    </p>
  }
}

view Chip(person: Person) {
  live attendance = person.attendance()
  live is_away =
    @attendance.first_day > shown_week.monday + 6 or @attendance.has_ended_by(shown_week.monday)

  <button
    class="small person"
    class.away={@is_away}
    aria-pressed={brush.is_picked(person.id())}
    on.click={brush.pick(person.id())}
  >
    <i class="dot {color_of(person, max(shown_week.monday, store.today))}"></i>{person.name()}
  </button>
}

view Details(person: Person) {
  <div class="details">
    <p id="about"><b>{person.name()}</b> " · {facts(person).join(" · ")}"</p>
    <button class="ghost small" on.click={forms.open(:hours(person, brush.set))}>
      <Icon name={icons.clock}/>"Type hours"
    </button>
    if person is not :waiting(_) {
      <button class="ghost small" on.click={forms.open(:change(person, none))}>
        <Icon name={icons.calendar_clock}/>"Change from a date"
      </button>
    }
    <button class="ghost small" on.click={forms.open(:details(person))}>
      <Icon name={icons.pencil}/>"Edit details"
    </button>
  </div>
}

fn facts(person: Person) -> List<Text> {
  var found: List<Text> = match person {
    :helper(_) => ["your helper"]
    :booked(child) => [words.age(child.born, store.today), infancy(child)]
    :waiting(_) => ["waiting, so not counted yet", "red marks the times with no room"]
  }

  attendance = person.attendance()
  if person is not :waiting(_) and attendance.first_day > store.today {
    found.push("starts {words.date(attendance.first_day)}")
  }

  if attendance.last_day is some(last) { found.push("last day {words.date(last)}") }
  if person is :booked(child) and not child.note.is_empty() { found.push(child.note) }
  found
}

fn infancy(child: Child) -> Text {
  months = store.daycare.license.infant_months
  if child.turns(months) <= store.today { return "born {words.date(child.born)}" }
  "turns {words.round_age(months)} on {words.date(child.turns(months))}"
}
