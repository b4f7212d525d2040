// Finds the earliest day on which a waiting child can start, and books the place.
import ./calendar { Day, EnteredDay, Period, Weekday, weekday_of }
import ./checked_dates {
  has_start_or_change_on, is_checked_date, is_in_first_week, own_hours_fit, own_hours_fit_past,
  own_hours_misfit_past, planning_period,
}
import ./daycare { Daycare, OpeningHours, has_same_settings }
import ./forecast { Forecast }
import ./hours { Hours, quarters_per_day }
import ./people { Attendance, Child, HoursChange }

// Whether every quarter hour of a day would be within the limits, with this child added.
spec fn is_safe_day(daycare: Daycare, child: Child, day: Day) -> Bool {
  every quarter in 0..quarters_per_day {
    count = daycare.headcount(day, quarter)
    limits = if count.has_helper { daycare.license.with_helper } else { daycare.license.alone }
    is_there = not daycare.is_closed(day)
      and not child.attendance.has_ended_by(day)
      and child.attendance.hours_on(day).has(weekday_of(day), quarter)
    is_infant = day < child.turns(daycare.license.infant_months)
    count.children + (if is_there { 1 } else { 0 }) <= limits.children
      and count.infants + (if is_there and is_infant { 1 } else { 0 }) <= limits.infants
  }
}

// This is the promise that an offer makes.
pub spec fn is_safe_start(forecast: Forecast, child: Child, start: Day) -> Bool {
  could_start(forecast.daycare, child, start, forecast.period)
    and (every day: Day {
      if start <= day and is_checked_date(forecast.daycare, forecast.period, day) {
        is_safe_day(forecast.daycare, child, day)
      }
    })
    and own_hours_fit_past(forecast.daycare, child, start, forecast.period)
}

// Whether this could be a child's first day, if there were room.
fn could_start(daycare: Daycare, child: Child, day: Day, period: Period) -> Bool {
  suits_as_start(child, day, period) and not daycare.is_closed(day)
}

// Whether a first day suits a family's dates and hours. A whole week of the period has to be left,
// or a weekday that never has room could go unchecked.
fn suits_as_start(child: Child, day: Day, period: Period) -> Bool {
  spec days_left = period.last - day + 1
  spec would_come = any quarter in 0..quarters_per_day { child.attendance.is_present(day, quarter) }
  claim result == (day >= period.first and days_left >= 7 and day >= child.born and would_come)

  period.first <= day <= period.last - 6
    and child.born <= day
    and child.attendance.covers(day)
    and child.attendance.hours_on(day).has_day(weekday_of(day))
}

// Whether a child would leave early enough that planning further ahead couldn't give them a start.
pub fn leaves_early_in(child: Child, period: Period) -> Bool {
  child.attendance.last_day is some(last) and last <= period.last - 6
}

// Returns the day on which a child would start, if there were room and no closures.
pub fn wanted_start(child: Child, period: Period) -> Day? {
  claim if result is some(start) { suits_as_start(child, start, period) }
  claim every day in period.first..(result else period.last) {
    not suits_as_start(child, day, period)
  }

  for day in period.first..period.last {
    if suits_as_start(child, day, period) { return day }
  }

  none
}

pub fn first_possible_start(forecast: Forecast, child: Child, from: Day) -> Day? {
  spec daycare = forecast.daycare
  spec period = forecast.period
  claim if result is some(start) { from <= start and could_start(daycare, child, start, period) }
  claim every day in from..(result else period.last) {
    not could_start(daycare, child, day, period)
  }

  for day in from..forecast.period.last {
    if could_start(forecast.daycare, child, day, forecast.period) { return day }
  }

  none
}

fn fits_on(forecast: Forecast, child: Child, day: Day) -> Bool {
  require forecast.has(day)
  claim result == is_safe_day(forecast.daycare, child, day)

  if forecast.is_over(day) { return false }
  if forecast.is_closed(day) or child.attendance.has_ended_by(day) { return true }

  weekday = weekday_of(day)
  is_infant = forecast.daycare.license.is_infant(child, day)
  for visit in child.attendance.hours_on(day).visits {
    if visit.weekday != weekday { continue }
    for quarter in visit.from..visit.to {
      if not forecast.has_room(day, quarter, is_infant) { return false }
    }
  }

  true
}

// A place has to last, so the search goes backward from the last date that's checked. Room that
// someone else is booked to take later is then never offered.
pub fn last_misfit(forecast: Forecast, child: Child) -> Day? {
  spec daycare = forecast.daycare
  claim if result is some(day) {
    is_checked_date(daycare, forecast.period, day) and not is_safe_day(daycare, child, day)
  }

  claim every day: Day {
    if is_checked_date(daycare, forecast.period, day) {
      is_safe_day(daycare, child, day) or (result is some(last) and day <= last)
    }
  }

  for day in reverse forecast.dates {
    if not fits_on(forecast, child, day) { return day }
  }

  none
}

pub fn earliest_start(forecast: Forecast, child: Child) -> Day? {
  claim if result is some(start) { is_safe_start(forecast, child, start) }
  claim if result is some(start) { not forecast.daycare.is_closed(start) }

  // No family is kept waiting, or turned away, when an earlier day would have been safe.
  claim every day in forecast.period.first..=forecast.period.last {
    if is_safe_start(forecast, child, day) { result is some(start) and start <= day }
  }

  from = if last_misfit(forecast, child) is some(day) { day + 1 } else { forecast.period.first }
  start = try first_possible_start(forecast, child, from)

  // A later start would leave the same weekday unchecked.
  if own_hours_misfit_past(forecast.daycare, child, start, forecast.period) is none {
    start
  } else {
    none
  }
}

// Whether it's safe to start with these hours, and to keep them or else to move up, on the day
// `moves_up`, to those that were asked for. That day has to leave a week of the period too.
pub spec fn is_safe_offer(
  daycare: Daycare,
  asking: Child,
  hours: Hours,
  start: Day,
  moves_up: Day?,
  period: Period,
) -> Bool {
  starting = asking.with_hours(hours)
  could_start(daycare, starting, start, period)
    and (if moves_up is some(day) { start < day and could_start(daycare, asking, day, period) })
    and (every day: Day {
      coming = if moves_up is some(from) and from <= day { asking } else { starting }
      if start <= day and is_checked_date(daycare, period, day) {
        is_safe_day(daycare, coming, day)
      }
    })
    and own_hours_fit_past(
      daycare,
      if moves_up is none { starting } else { asking },
      moves_up else start,
      period,
    )
}

// Whether each quarter hour of a day that was within the limits still is.
spec fn breaks_no_limit(before: Daycare, after: Daycare, day: Day) -> Bool {
  every quarter in 0..quarters_per_day {
    after.license.allows(after.headcount(day, quarter))
      or not before.license.allows(before.headcount(day, quarter))
  }
}

proof fn own_room_is_enough(before: Daycare, after: Daycare, child: Child, day: Day) {
  require after.booked == before.booked + [child]
  require has_same_settings(before, after) and after.helper == before.helper
  require own_hours_fit(before, child, day)
  claim breaks_no_limit(before, after, day)
}

// Gives a waiting child a place from `start`, for the hours that they asked for or those of a
// suggestion, from which they may move up. Another tab may have changed things since the offer was
// shown, so it's checked again, and the result says whether it was booked.
pub fn book(
  edit daycare: Daycare,
  asking: Child,
  hours: Hours,
  start: EnteredDay,
  period: Period,
  moves_up: EnteredDay? = none,
) -> Bool {
  spec placed = Child {
    ..asking,
    attendance: Attendance {
      ..asking.attendance,
      hours,
      first_day: start,
      changes: if moves_up is some(day) {
        [HoursChange { day, hours: asking.attendance.hours }]
      } else {
        []
      },
    },
  }

  claim if result {
    daycare.booked == old daycare.booked + [placed]
  } else {
    identical(daycare, old daycare)
  }

  // The other families keep their details and their order, and nothing but the two lists changes.
  claim if result {
    daycare.waiting == (old daycare).waiting.filter(other => other.id != asking.id)
  }

  claim has_same_settings(old daycare, daycare) and daycare.helper == old daycare.helper

  // A safe place is never refused, and the days before it begins aren't touched.
  claim result
    == ((old daycare).waiting.has(asking)
      and is_safe_offer(old daycare, asking, hours, start, moves_up, period))
  claim every day in period.first..start {
    every quarter in 0..quarters_per_day {
      daycare.headcount(day, quarter) == (old daycare).headcount(day, quarter)
    }
  }

  // An inspector who calls at any time after the child has started finds the limits kept, so no
  // place that was held has been given away.
  claim every day: Day {
    if result and start <= day and is_checked_date(old daycare, period, day) {
      every quarter in 0..quarters_per_day {
        daycare.license.allows(daycare.headcount(day, quarter))
      }
    }
  }

  // The booking is a start too, which may have more dates checked. It breaks no limit on those.
  claim every day: Day {
    if is_checked_date(daycare, period, day) and not is_checked_date(old daycare, period, day) {
      breaks_no_limit(old daycare, daycare, day)
    }
  }

  var child = asking.with_hours(hours)
  if not daycare.waiting.has(asking) { return false }
  if not could_start(daycare, child, start, period) { return false }
  if moves_up is some(day) {
    if day <= start or not could_start(daycare, asking, day, period) { return false }
    child.attendance.changes = [HoursChange { day, hours: asking.attendance.hours }]
  }

  if last_misfit(Forecast(daycare, period), child) is some(day) and day >= start { return false }
  in_the_end = if moves_up is none { child } else { asking }
  if own_hours_misfit_past(daycare, in_the_end, moves_up else start, period) is not none {
    return false
  }

  child.attendance.first_day = start
  daycare.put_booked(child)
  prove every day: Day {
    if has_start_or_change_on(daycare, day) {
      has_start_or_change_on(old daycare, day) or day == start or moves_up == day
    }
  }

  prove every day: Day {
    if is_checked_date(daycare, period, day) and not is_checked_date(old daycare, period, day) {
      day > period.last and is_in_first_week(old daycare, moves_up else start, day)
    }
  }

  prove every day: Day {
    if day > period.last and is_in_first_week(old daycare, moves_up else start, day) {
      breaks_no_limit(old daycare, daycare, day)
    }
  } by {
    own_room_is_enough(old daycare, daycare, child, day)
  }

  true
}

// Returns the quarter hours of an offer in which she's closed, before or after any moving up.
pub fn closed_hours(open: OpeningHours, asking: Child, hours: Hours, moves_up: Day?) -> Hours {
  open.closed_part(if moves_up is none { hours } else { hours.plus(asking.attendance.hours) })
}

spec fn is_open_or_warned(open: OpeningHours, hours: Hours, warned_of: Hours) -> Bool {
  every weekday: Weekday {
    every quarter in 0..quarters_per_day {
      is_open = open.weekdays.has(weekday) and open.from <= quarter and quarter + 1 <= open.to
      if hours.has(weekday, quarter) { is_open or warned_of.has(weekday, quarter) }
    }
  }
}

// Books a place for the planning period that this daycare has today. The page books through here,
// so that it can't check a place against a period that another tab has lengthened since.
// `warned_of` has the hours that she was told are outside her opening hours.
pub fn accept(
  edit daycare: Daycare,
  asking: Child,
  hours: Hours,
  start: EnteredDay,
  today: EnteredDay,
  warned_of: Hours,
  moves_up: EnteredDay? = none,
) -> Bool {
  spec period = planning_period(old daycare, today)

  // She never promises a quarter hour in which she's closed without having been told of it.
  claim result
    == ((old daycare).waiting.has(asking)
      and is_safe_offer(old daycare, asking, hours, start, moves_up, period)
      and is_open_or_warned((old daycare).open, hours, warned_of)
      and (moves_up is none
        or is_open_or_warned((old daycare).open, asking.attendance.hours, warned_of)))
  claim if not result { identical(daycare, old daycare) }

  // No family is told to come for their first day, or to move up, when the door is locked.
  claim if result {
    every closure in daycare.closures {
      not (closure.first <= start <= closure.last)
        and if moves_up is some(day) { not (closure.first <= day <= closure.last) }
    }
  }

  // A booking never stretches the period over days that it wasn't checked against.
  claim planning_period(daycare, today) == period

  // No booking puts her over a limit in a quarter hour that was within them, even on a date that's
  // only checked because of this booking.
  claim every day: Day {
    if is_checked_date(old daycare, period, day) or is_checked_date(daycare, period, day) {
      breaks_no_limit(old daycare, daycare, day)
    }
  }

  // Another tab may have shortened her opening hours since she was asked.
  if not closed_hours(daycare.open, asking, hours, moves_up).minus(warned_of).is_empty() {
    return false
  }

  book(edit daycare, asking, hours, start, planning_period(daycare, today), moves_up: moves_up)
}
