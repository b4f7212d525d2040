// A row for each child across the planning period, which changes color on their birthdays and
// has a mark at each change of hours. The helper has a row if her hours change.
import ../rules/calendar { Day }
import ../rules/people { Attendance, Child, Helper, HoursChange }
import ../rules/phases { phases_of }
import ../state/shown_week { percent_at }
import ../state/store
import ../state/waiting_list
import ./rolling { MonthMarks }
import ./words

fn changes_ahead(attendance: Attendance) -> List<HoursChange> {
  attendance.changes_in_stay().filter(change => store.period.has(change.day))
}

live changing_helper = if store.daycare.helper is some(helper)
    and not changes_ahead(helper.attendance).is_empty() {
  some(helper)
} else {
  none
}

pub view Timeline() {
  if store.daycare.booked.is_empty() and @changing_helper is none { return }
  <div class="timeline">
    <MonthMarks/>
    for child in store.daycare.booked.sorted_by(it => -it.born) {
      if child.attendance.has_ended_by(store.today) { continue }
      <Stay child={child} start={child.attendance.first_day}/>
    }
    if @changing_helper is some(helper) { <HelperStay helper={helper}/> }
    for outlook in waiting_list.outlooks key outlook.child.id {
      if outlook.start is some(start) { <Stay child={outlook.child} start={start} is_offer/> }
    }
    if shown_week.index < shown_week.count {
      <i
        class="marker"
        style.left="{percent_at(shown_week.monday)}%"
        style.width="{100.0 / F64(shown_week.count)}%"
      ></i>
    }
  </div>
}

view Stay(child: Child, start: Day, is_offer: Bool = false) {
  live all = phases_of(store.daycare.license, child, start, store.period)

  <div class="stay" class.offered={is_offer} data-name={child.name}>
    <span class="name">{child.name}</span>
    for phase in @all {
      label = "{phase.group.label}, {words.date(phase.first)} to {words.date(phase.last)}"
      <span
        class="phase {phase.group.name}"
        style.left="{percent_at(phase.first)}%"
        style.right="{100.0 - percent_at(phase.last + 1)}%"
        role="img"
        aria-label={label}
        data-tip={label}
        tabindex="0"
      >
        if is_offer { "{phase.group.label}, if booked" } else { {phase.group.label} }
      </span>
    }
    <ChangeMarks attendance={child.attendance}/>
  </div>
}

view HelperStay(helper: Helper) {
  live first = max(helper.attendance.first_day, store.period.first)
  live last = min(helper.attendance.last_day else store.period.last, store.period.last)

  <div class="stay" data-name={helper.name}>
    <span class="name">{helper.name}</span>
    <span
      class="phase helper"
      style.left="{percent_at(@first)}%"
      style.right="{100.0 - percent_at(@last + 1)}%"
    >
      "Helper"
    </span>
    <ChangeMarks attendance={helper.attendance}/>
  </div>
}

view ChangeMarks(attendance: Attendance) {
  for change in changes_ahead(attendance) {
    label = "From {words.date(change.day)}: {words.hours_or_away(change.hours)}"
    <span
      class="change-mark"
      style.left="{percent_at(change.day)}%"
      role="img"
      aria-label={label}
      data-tip={label}
      tabindex="0"
    ></span>
  }
}
