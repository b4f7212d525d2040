// Lists the milestones: the birthdays, starts, leavings and changes of hours. openings.stet works
// out the hours that each opens, and causes.stet picks those that a family's reason names.
import ./calendar { Day, Period }
import ./daycare { Daycare }
import ./license { preschool_months }
import ./people { Attendance }

pub type Kind =
  | outgrows_infancy
  | turns_three
  | starts
  | leaves(as_infant: Bool)
  | changes_hours(as_infant: Bool)
  | helper_starts
  | helper_leaves
  | helper_changes_hours

// `attendance` is that of the person that it happens to.
pub data Milestone { day: Day, kind: Kind, name: Text, attendance: Attendance }

// Someone who leaves is still there on their last day.
pub fn Milestone.takes_effect(self) -> Day {
  if @kind is :leaves(_) | :helper_leaves { @day + 1 } else { @day }
}

// Returns the milestones in a period, in order.
pub fn milestones_in(daycare: Daycare, period: Period) -> List<Milestone> {
  license = daycare.license
  var found = List<Milestone>()
  for child in daycare.booked {
    (name, attendance) = (child.name, child.attendance)
    as_infant = attendance.last_day is some(last) and license.is_infant(child, last)
    found.append(comings_and_goings(name, attendance, :starts, :leaves(as_infant)))
    for change in attendance.changes_in_stay() {
      kind = Kind.changes_hours(license.is_infant(child, change.day - 1))
      found.push(Milestone { day: change.day, kind, name, attendance })
    }

    var birthdays: List<(Day, Kind)> = [(child.turns(license.infant_months), :outgrows_infancy)]
    if license.infant_months < preschool_months {
      birthdays.push((child.turns(preschool_months), :turns_three))
    }

    for (day, kind) in birthdays {
      if attendance.covers(day - 1) and attendance.covers(day) {
        found.push(Milestone { day, kind, name, attendance })
      }
    }
  }

  if daycare.helper is some(helper) {
    (name, attendance) = (helper.name, helper.attendance)
    found.append(comings_and_goings(name, attendance, :helper_starts, :helper_leaves))
    for change in attendance.changes_in_stay() {
      found.push(Milestone { day: change.day, kind: :helper_changes_hours, name, attendance })
    }
  }

  // Someone who starts today is already here. That's everyone, on the day that they're all entered.
  found.retain(it => it.day > period.first or it.kind is not :starts | :helper_starts)
  found.filter(it => period.has(it.day)).sorted_by(it => it.day)
}

fn comings_and_goings(
  name: Str,
  attendance: Attendance,
  starts: Kind,
  leaves: Kind,
) -> List<Milestone> {
  start = Milestone { day: attendance.first_day, kind: starts, name, attendance }
  last_day = attendance.last_day else return [start]
  [start, Milestone { ..start, day: last_day, kind: leaves }]
}
