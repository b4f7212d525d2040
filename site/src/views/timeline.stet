// A row for each child across the planning period, which changes color on their birthdays.
import ../rules/calendar { Day }
import ../rules/people { Child }
import ../rules/phases { phases_of }
import ../state/shown_week { percent_at }
import ../state/store
import ../state/waiting_list
import ./rolling { MonthMarks }
import ./words

pub view Timeline() {
  <div class="timeline">
    <MonthMarks/>
    for child in store.daycare.booked.sorted_by(it => -it.born) {
      if child.attendance.has_ended_by(store.today) { continue }
      <Stay child={child} start={child.attendance.first_day}/>
    }
    for outlook in waiting_list.outlooks key outlook.child.id {
      if outlook.start is some(start) { <Stay child={outlook.child} start={start} is_offer/> }
    }
    <i
      class="marker"
      style.left="{percent_at(shown_week.monday)}%"
      style.width="{100.0 / F64(shown_week.count)}%"
    ></i>
  </div>
}

view Stay(child: Child, start: Day, is_offer: Bool = false) {
  live all = phases_of(store.daycare.license, child, start, store.period)

  <div class="stay" class.offered={is_offer} data-name={child.name}>
    <span class="name">{child.name}</span>
    for phase in @all {
      label = "{phase.group.label}, {words.date(phase.first)} to {words.date(phase.last)}"
      <span
        class="phase {phase.group.name}"
        style.left="{percent_at(phase.first)}%"
        style.right="{100.0 - percent_at(phase.last + 1)}%"
        role="img"
        aria-label={label}
        data-tip={label}
        tabindex="0"
      >
        if is_offer { "{phase.group.label}, if booked" } else { {phase.group.label} }
      </span>
    }
  </div>
}
