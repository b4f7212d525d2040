// Picks the milestones that a family's reason names as the causes of its room, and that "fit" it.
import ./calendar { Day, Period }
import ./daycare { Daycare }
import ./easing { DatePair, bears_on, eases }
import ./forecast { Forecast }
import ./hours { Hours }
import ./license { Headcount }
import ./milestones { Kind, Milestone, milestones_in }
import ./people { Attendance, Child }

// Returns the milestones that make room for a child, in the order in which they take effect. Their
// last full day comes round again with room in it, so whatever made it happened in between. That's
// a week later, unless she's closed then, which may put it past the period.
pub fn milestones_to_name(
  forecast: Forecast,
  child: Child,
  full_day: Day,
  start: Day,
) -> List<Milestone> {
  if forecast.is_over(full_day) { return [] }
  (license, hours) = (forecast.daycare.license, child.attendance.hours)
  own_birthday = Milestone {
    day: child.turns(license.infant_months),
    kind: :outgrows_infancy,
    name: child.name,
    attendance: Attendance { hours, first_day: child.born },
  }

  // A family that wants to start later only needs an infant's place if they'll have an infant then.
  was_wanted = child.born <= full_day and child.attendance.covers(full_day)
  is_infant = license.is_infant(child, if was_wanted { full_day } else { start })
  dates = DatePair { before: full_day, after: forecast.daycare.next_open(full_day + 7) }
  period = Period { ..forecast.period, last: max(forecast.period.last, dates.after) }
  easing = (milestones_in(forecast.daycare, period) + [own_birthday])
    .filter(it => relieves(it, forecast, dates, hours, is_infant))
    .sorted_by(it => it.takes_effect())

  is_still_infant = is_infant and license.is_infant(child, dates.after)
  needed = until_enough(easing, day => {
    later = easing.filter(it => it.takes_effect() > day)
    has_room_without(later, forecast.daycare, dates, hours, is_still_infant)
  })

  needed.filter(it => not child.attendance.has_ended_by(it.takes_effect()))
}

// Returns the milestones up to the first day by which they're enough.
fn until_enough(milestones: [Milestone], is_enough_by: pure fn(Day) -> Bool) -> List<Milestone> {
  // A wait never loses its last cause, and a milestone is left out exactly when it comes too late.
  claim result.is_empty() == milestones.is_empty()
  claim every milestone in milestones {
    result.has(milestone) == not any earlier in milestones {
      earlier.takes_effect() < milestone.takes_effect() and is_enough_by(earlier.takes_effect())
    }
  }

  days = milestones.map(it => it.takes_effect())
  last_needed = days.filter(day => is_enough_by(day)).min() else return milestones
  milestones.filter(it => it.takes_effect() <= last_needed)
}

// Whether this eases a limit that one more child would break in these hours of the earlier date, by
// the time that it comes round again.
fn relieves(
  milestone: Milestone,
  forecast: Forecast,
  dates: DatePair,
  hours: Hours,
  for_infant: Bool,
) -> Bool {
  if not (dates.before < milestone.takes_effect() <= dates.after) { return false }

  // A helper makes room by being there afterward, and a child by having been there before.
  is_helper = milestone.kind is :helper_starts | :helper_changes_hours
  counted_on = if is_helper { dates.after } else { dates.before }
  for visit in hours.visits_on(dates.weekday()) {
    for quarter in visit.from..visit.to {
      if not milestone.attendance.is_present(counted_on, quarter) { continue }
      if not bears_on(milestone, dates, quarter) { continue }
      count = forecast.headcount(dates.before, quarter)
      if eases(milestone.kind, forecast.daycare.license, count, for_infant) { return true }
    }
  }

  false
}

// Whether one more child would fit in these hours of the later date, without some milestones.
fn has_room_without(
  milestones: [Milestone],
  daycare: Daycare,
  dates: DatePair,
  hours: Hours,
  for_infant: Bool,
) -> Bool {
  for visit in hours.visits_on(dates.weekday()) {
    for quarter in visit.from..visit.to {
      count = count_without(milestones, daycare, dates, quarter)
      if not daycare.license.has_room(count, for_infant) { return false }
    }
  }

  true
}

// Returns what the count would be on the later date, had just these milestones not happened. All
// else is as it will be then, so a child who starts or takes up hours in the meantime is counted.
//
// An opening's `count_with_no_room_made` undoes all that follows a day, which wouldn't do here. A
// reason weighs only the milestones that it could name, those that ease the family's full day.
fn count_without(
  milestones: [Milestone],
  daycare: Daycare,
  dates: DatePair,
  quarter: Int,
) -> Headcount {
  var count = daycare.headcount(dates.after, quarter)
  for milestone in milestones {
    if bears_on(milestone, dates, quarter) { count = undone(milestone.kind, count) }
  }

  count
}

// Returns what a count would be without the room that this kind of milestone makes.
fn undone(kind: Kind, count: Headcount) -> Headcount {
  match kind {
    :outgrows_infancy => Headcount { ..count, infants: count.infants + 1 }
    :leaves(as_infant) | :changes_hours(as_infant) => count.plus_one(as_infant)
    :helper_starts | :helper_changes_hours => Headcount { ..count, has_helper: false }
    :turns_three | :starts | :helper_leaves => count
  }
}
