// Finds the earliest day on which a waiting child can start.
import ./calendar { Day, Period, weekday_of }
import ./checked_dates { is_checked_date, own_hours_fit_past, own_hours_misfit_past }
import ./daycare { Daycare }
import ./forecast { Forecast }
import ./hours { quarters_per_day }
import ./people { Child }

// Whether every quarter hour of a day would be within the limits, with this child added.
pub spec fn is_safe_day(daycare: Daycare, child: Child, day: Day) -> Bool {
  every quarter in 0..quarters_per_day {
    count = daycare.headcount(day, quarter)
    limits = if count.has_helper { daycare.license.with_helper } else { daycare.license.alone }
    is_there = not daycare.is_closed(day)
      and not child.attendance.has_ended_by(day)
      and child.attendance.hours_on(day).has(weekday_of(day), quarter)
    is_infant = day < child.turns(daycare.license.infant_months)
    count.children + (if is_there { 1 } else { 0 }) <= limits.children
      and count.infants + (if is_there and is_infant { 1 } else { 0 }) <= limits.infants
  }
}

// This is the promise that an offer makes.
pub spec fn is_safe_start(forecast: Forecast, child: Child, start: Day) -> Bool {
  could_start(forecast.daycare, child, start, forecast.period)
    and (every day: Day {
      if start <= day and is_checked_date(forecast.daycare, forecast.period, day) {
        is_safe_day(forecast.daycare, child, day)
      }
    })
    and own_hours_fit_past(forecast.daycare, child, start, forecast.period)
}

// Whether this could be a child's first day, if there were room.
pub fn could_start(daycare: Daycare, child: Child, day: Day, period: Period) -> Bool {
  suits_as_start(child, day, period) and not daycare.is_closed(day)
}

// Whether a first day suits a family's dates and hours. A whole week of the period has to be left,
// or a weekday that never has room could go unchecked.
fn suits_as_start(child: Child, day: Day, period: Period) -> Bool {
  spec days_left = period.last - day + 1
  spec would_come = any quarter in 0..quarters_per_day { child.attendance.is_present(day, quarter) }
  claim result == (day >= period.first and days_left >= 7 and day >= child.born and would_come)

  period.first <= day <= period.last - 6
    and child.born <= day
    and child.attendance.covers(day)
    and child.attendance.hours_on(day).has_day(weekday_of(day))
}

// Whether a child would leave early enough that planning further ahead couldn't give them a start.
pub fn leaves_early_in(child: Child, period: Period) -> Bool {
  child.attendance.last_day is some(last) and last <= period.last - 6
}

// Returns the day on which a child would start, if there were room and no closures.
pub fn wanted_start(child: Child, period: Period) -> Day? {
  claim if result is some(start) { suits_as_start(child, start, period) }
  claim every day in period.first..(result else period.last) {
    not suits_as_start(child, day, period)
  }

  for day in period.first..period.last {
    if suits_as_start(child, day, period) { return day }
  }

  none
}

pub fn first_possible_start(forecast: Forecast, child: Child, from: Day) -> Day? {
  spec daycare = forecast.daycare
  spec period = forecast.period
  claim if result is some(start) { from <= start and could_start(daycare, child, start, period) }
  claim every day in from..(result else period.last) {
    not could_start(daycare, child, day, period)
  }

  for day in from..forecast.period.last {
    if could_start(forecast.daycare, child, day, forecast.period) { return day }
  }

  none
}

fn fits_on(forecast: Forecast, child: Child, day: Day) -> Bool {
  require forecast.has(day)
  claim result == is_safe_day(forecast.daycare, child, day)

  if forecast.is_over(day) { return false }
  if forecast.is_closed(day) or child.attendance.has_ended_by(day) { return true }

  weekday = weekday_of(day)
  is_infant = forecast.daycare.license.is_infant(child, day)
  for visit in child.attendance.hours_on(day).visits {
    if visit.weekday != weekday { continue }
    for quarter in visit.from..visit.to {
      if not forecast.has_room(day, quarter, is_infant) { return false }
    }
  }

  true
}

// A place has to last, so the search goes backward from the last date that's checked. Room that
// someone else is booked to take later is then never offered.
pub fn last_misfit(forecast: Forecast, child: Child) -> Day? {
  spec daycare = forecast.daycare
  claim if result is some(day) {
    is_checked_date(daycare, forecast.period, day) and not is_safe_day(daycare, child, day)
  }

  claim every day: Day {
    if is_checked_date(daycare, forecast.period, day) {
      is_safe_day(daycare, child, day) or (result is some(last) and day <= last)
    }
  }

  for day in reverse forecast.dates {
    if not fits_on(forecast, child, day) { return day }
  }

  none
}

pub fn earliest_start(forecast: Forecast, child: Child) -> Day? {
  claim if result is some(start) { is_safe_start(forecast, child, start) }
  claim if result is some(start) { not forecast.daycare.is_closed(start) }

  // No family is kept waiting, or turned away, when an earlier day would have been safe.
  claim every day in forecast.period.first..=forecast.period.last {
    if is_safe_start(forecast, child, day) { result is some(start) and start <= day }
  }

  from = if last_misfit(forecast, child) is some(day) { day + 1 } else { forecast.period.first }
  start = try first_possible_start(forecast, child, from)

  // A later start would leave the same weekday unchecked.
  if own_hours_misfit_past(forecast.daycare, child, start, forecast.period) is none {
    start
  } else {
    none
  }
}
