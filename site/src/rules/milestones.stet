// The days on which something changes, and the room that each change makes.
import ./calendar { Day, weekday_of }
import ./forecast { Forecast }
import ./hours { Hours }
import ./license { Headcount, preschool_months }
import ./people { Attendance }

pub type Kind =
  | outgrows_infancy
  | turns_three
  | starts
  | leaves(as_infant: Bool)
  | helper_starts
  | helper_leaves

// `hours` are those of the person that it happens to.
pub data Milestone { day: Day, kind: Kind, name: Text, hours: Hours }

// Someone who leaves is still there on their last day.
pub fn Milestone.takes_effect(self) -> Day {
  if @kind is :leaves(_) | :helper_leaves { @day + 1 } else { @day }
}

// Returns the milestones in the planning period, in order.
pub fn milestones_in(forecast: Forecast) -> List<Milestone> {
  license = forecast.daycare.license
  var found = List<Milestone>()
  for child in forecast.daycare.booked {
    (name, attendance) = (child.name, child.attendance)
    as_infant = attendance.last_day is some(last) and license.is_infant(child, last)
    found.append(comings_and_goings(name, attendance, :starts, :leaves(as_infant)))

    var birthdays: List<(Day, Kind)> = [(child.turns(license.infant_months), :outgrows_infancy)]
    if license.infant_months < preschool_months {
      birthdays.push((child.turns(preschool_months), :turns_three))
    }

    for (day, kind) in birthdays {
      if attendance.covers(day - 1) and attendance.covers(day) {
        found.push(Milestone { day, kind, name, hours: attendance.hours })
      }
    }
  }

  if forecast.daycare.helper is some(helper) {
    found.append(comings_and_goings(helper.name, helper.attendance, :helper_starts, :helper_leaves))
  }

  // Someone who starts today is already here. That's everyone, on the day that they're all entered.
  found.retain(it => it.day > forecast.period.first or it.kind is not :starts | :helper_starts)
  found.filter(it => forecast.period.has(it.day)).sorted_by(it => it.day)
}

fn comings_and_goings(
  name: Str,
  attendance: Attendance,
  starts: Kind,
  leaves: Kind,
) -> List<Milestone> {
  start = Milestone { day: attendance.first_day, kind: starts, name, hours: attendance.hours }
  last_day = attendance.last_day else return [start]
  [start, Milestone { ..start, day: last_day, kind: leaves }]
}

// Hours that have room for one more child, and wouldn't without a milestone. `narrows_on` is the
// first day on which some of that room is gone again.
pub data Opening { for_infant: Bool, hours: Hours, narrows_on: Day? }

pub fn Milestone.openings(self, forecast: Forecast) -> List<Opening> {
  from = @takes_effect()
  var found = List<Opening>()
  for for_infant in [true, false] {
    hours = Hours.matching((weekday, quarter) => {
      day = from + (Int(weekday) - Int(weekday_of(from))).floor_mod(7)
      @hours.has(weekday, quarter) and @makes_room(forecast, day, quarter, for_infant)
    })

    if hours.is_empty() { continue }
    narrows_on = first_day_without_room(forecast, hours, from, for_infant)
    found.push(Opening { for_infant, hours, narrows_on })
  }

  found
}

fn Milestone.makes_room(
  self,
  forecast: Forecast,
  day: Day,
  quarter: Int,
  for_infant: Bool,
) -> Bool {
  if not forecast.period.has(day) or not forecast.has_room(day, quarter, for_infant) {
    return false
  }

  otherwise = count_without(@kind, forecast.headcount(day, quarter))
  not forecast.daycare.license.has_room(otherwise, for_infant)
}

// Returns what a quarter hour's count would have been, had this not happened.
fn count_without(kind: Kind, count: Headcount) -> Headcount {
  match kind {
    :outgrows_infancy => Headcount { ..count, infants: count.infants + 1 }
    :leaves(as_infant) => count.plus_one(as_infant)
    :helper_starts => Headcount { ..count, has_helper: false }
    :turns_three | :starts | :helper_leaves => count
  }
}

fn first_day_without_room(forecast: Forecast, hours: Hours, from: Day, for_infant: Bool) -> Day? {
  for day in from..=forecast.period.last {
    for visit in hours.visits_on(weekday_of(day)) {
      for quarter in visit.from..visit.to {
        if not forecast.has_room(day, quarter, for_infant) { return day }
      }
    }
  }

  none
}
