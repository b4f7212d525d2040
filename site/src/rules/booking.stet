// Books a waiting family's place. `accept` is the way in for the page.
import ./calendar { Day, EnteredDay, Period, Weekday }
import ./checked_dates {
  has_start_or_change_on, is_checked_date, is_in_first_week, own_hours_fit, own_hours_fit_past,
  own_hours_misfit_past, planning_period,
}
import ./daycare { Daycare, OpeningHours, has_same_settings }
import ./forecast { Forecast }
import ./hours { Hours, quarters_per_day }
import ./offers { could_start, earliest_start, is_safe_day, last_misfit }
import ./people { Attendance, Child, HoursChange }

// Whether it's safe to start with these hours, and to keep them or else to move up, on the day
// `moves_up`, to those that were asked for. That day has to leave a week of the period too.
pub spec fn is_safe_offer(
  daycare: Daycare,
  asking: Child,
  hours: Hours,
  start: Day,
  moves_up: Day?,
  period: Period,
) -> Bool {
  starting = asking.with_hours(hours)
  could_start(daycare, starting, start, period)
    and (if moves_up is some(day) { start < day and could_start(daycare, asking, day, period) })
    and (every day: Day {
      coming = if moves_up is some(from) and from <= day { asking } else { starting }
      if start <= day and is_checked_date(daycare, period, day) {
        is_safe_day(daycare, coming, day)
      }
    })
    and own_hours_fit_past(
      daycare,
      if moves_up is none { starting } else { asking },
      moves_up else start,
      period,
    )
}

fn is_still_safe(
  daycare: Daycare,
  asking: Child,
  hours: Hours,
  start: EnteredDay,
  moves_up: EnteredDay?,
  period: Period,
) -> Bool {
  proved require asking.attendance.changes.is_empty()
  claim result == is_safe_offer(daycare, asking, hours, start, moves_up, period)

  if not could_start(daycare, asking.with_hours(hours), start, period) { return false }
  if moves_up is some(day) and (day <= start or not could_start(daycare, asking, day, period)) {
    return false
  }

  child = placed(asking, hours, start, moves_up)
  if last_misfit(Forecast(daycare, period), child) is some(day) and day >= start { return false }
  in_the_end = if moves_up is none { asking.with_hours(hours) } else { asking }
  own_hours_misfit_past(daycare, in_the_end, moves_up else start, period) is none
}

// Returns a waiting child as they'd be once booked.
fn placed(asking: Child, hours: Hours, start: EnteredDay, moves_up: EnteredDay?) -> Child {
  var child = asking.with_hours(hours)
  child.attendance.first_day = start
  if moves_up is some(day) {
    child.attendance.changes = [HoursChange { day, hours: asking.attendance.hours }]
  }

  child
}

// Whether each quarter hour of a day that was within the limits still is.
spec fn breaks_no_limit(before: Daycare, after: Daycare, day: Day) -> Bool {
  every quarter in 0..quarters_per_day {
    after.license.allows(after.headcount(day, quarter))
      or not before.license.allows(before.headcount(day, quarter))
  }
}

// Gives a waiting child a place from `start`, for the hours that they asked for or those of a
// suggestion, from which they may move up. Another tab may have changed things since the offer was
// shown, so it's checked again, and the result says whether it was booked.
pub fn book(
  edit daycare: Daycare,
  asking: Child,
  hours: Hours,
  start: EnteredDay,
  period: Period,
  moves_up: EnteredDay? = none,
) -> Bool {
  spec booked = Child {
    ..asking,
    attendance: Attendance {
      ..asking.attendance,
      hours,
      first_day: start,
      changes: if moves_up is some(day) {
        [HoursChange { day, hours: asking.attendance.hours }]
      } else {
        []
      },
    },
  }

  claim if result {
    daycare.booked == old daycare.booked + [booked]
  } else {
    identical(daycare, old daycare)
  }

  // The other families keep their details and their order, and nothing but the two lists changes.
  claim if result {
    daycare.waiting == (old daycare).waiting.filter(other => other.id != asking.id)
  }

  claim has_same_settings(old daycare, daycare) and daycare.helper == old daycare.helper

  // A safe place is never refused, and the days before it begins aren't touched.
  claim result
    == ((old daycare).waiting.has(asking)
      and is_safe_offer(old daycare, asking, hours, start, moves_up, period))
  claim every day in period.first..start {
    every quarter in 0..quarters_per_day {
      daycare.headcount(day, quarter) == (old daycare).headcount(day, quarter)
    }
  }

  // An inspector who calls at any time after the child has started finds the limits kept, so no
  // place that was held has been given away.
  claim every day: Day {
    if result and start <= day and is_checked_date(old daycare, period, day) {
      every quarter in 0..quarters_per_day {
        daycare.license.allows(daycare.headcount(day, quarter))
      }
    }
  }

  // The booking is a start too, which may have more dates checked. It breaks no limit on those.
  claim every day: Day {
    if is_checked_date(daycare, period, day) and not is_checked_date(old daycare, period, day) {
      breaks_no_limit(old daycare, daycare, day)
    }
  }

  if not daycare.waiting.has(asking) { return false }
  if not is_still_safe(daycare, asking, hours, start, moves_up, period) { return false }
  child = placed(asking, hours, start, moves_up)
  daycare.put_booked(child)
  proof new_dates_are_safe(old daycare, daycare, child, moves_up else start, period)
  true
}

// Returns the quarter hours of an offer that are outside her opening hours, before or after any
// moving up.
pub fn outside_hours(open: OpeningHours, asking: Child, hours: Hours, moves_up: Day?) -> Hours {
  open.outside_part(if moves_up is none { hours } else { hours.plus(asking.attendance.hours) })
}

spec fn is_open_or_warned(open: OpeningHours, hours: Hours, warned_of: Hours) -> Bool {
  every weekday: Weekday {
    every quarter in 0..quarters_per_day {
      is_open = open.weekdays.has(weekday) and open.from <= quarter and quarter + 1 <= open.to
      if hours.has(weekday, quarter) { is_open or warned_of.has(weekday, quarter) }
    }
  }
}

// Books a place for the planning period that this daycare has today. The page books through here,
// so that it can't check a place against a period that another tab has lengthened since.
// `warned_of` has the hours that she was told are outside her opening hours.
pub fn accept(
  edit daycare: Daycare,
  asking: Child,
  hours: Hours,
  start: EnteredDay,
  today: EnteredDay,
  warned_of: Hours,
  moves_up: EnteredDay? = none,
) -> Bool {
  spec period = planning_period(old daycare, today)

  // She never promises a quarter hour outside her opening hours without having been told of it.
  claim result
    == ((old daycare).waiting.has(asking)
      and is_safe_offer(old daycare, asking, hours, start, moves_up, period)
      and is_open_or_warned((old daycare).open, hours, warned_of)
      and (moves_up is none
        or is_open_or_warned((old daycare).open, asking.attendance.hours, warned_of)))
  claim if not result { identical(daycare, old daycare) }

  // No family is told to come for their first day, or to move up, when the door is locked.
  claim if result {
    every closure in daycare.closures {
      not (closure.first <= start <= closure.last)
        and if moves_up is some(day) { not (closure.first <= day <= closure.last) }
    }
  }

  // A booking never stretches the period over days that it wasn't checked against.
  claim planning_period(daycare, today) == period

  // No booking puts her over a limit in a quarter hour that was within them, even on a date that's
  // only checked because of this booking.
  claim every day: Day {
    if is_checked_date(old daycare, period, day) or is_checked_date(daycare, period, day) {
      breaks_no_limit(old daycare, daycare, day)
    }
  }

  // Another tab may have shortened her opening hours since she was asked.
  if not outside_hours(daycare.open, asking, hours, moves_up).minus(warned_of).is_empty() {
    return false
  }

  book(edit daycare, asking, hours, start, planning_period(daycare, today), moves_up: moves_up)
}

pub data Setback { name: Text, was: Day, becomes: Day? }

// Returns what booking this child would cost the others who are waiting.
pub fn setbacks(
  forecast: Forecast,
  child: Child,
  hours: Hours,
  start: Day,
  moves_up: Day? = none,
) -> List<Setback> {
  var daycare = copy forecast.daycare
  if not book(edit daycare, child, hours, start, forecast.period, moves_up: moves_up) { return [] }

  afterward = Forecast(daycare, forecast.period)
  daycare.waiting.filter_map(other => {
    was = try earliest_start(forecast, other)
    becomes = earliest_start(afterward, other)
    if becomes == was { none } else { some(Setback { name: other.name, was, becomes }) }
  })
}

// A booking's own first week has whole dates checked that weren't before. It breaks no limit on
// them, since the child's own hours were known to fit there. `from` is their start or their move
// up, whichever is later.
proof fn new_dates_are_safe(
  before: Daycare,
  after: Daycare,
  child: Child,
  from: Day,
  period: Period,
) {
  require after.booked == before.booked + [child]
  require has_same_settings(before, after) and after.helper == before.helper
  require child.attendance.first_day <= from <= period.last
  require every change in child.attendance.changes { change.day <= from }
  require own_hours_fit_past(before, child, from, period)
  claim every day: Day {
    if is_checked_date(after, period, day) and not is_checked_date(before, period, day) {
      breaks_no_limit(before, after, day)
    }
  }

  // The only new starts or changes are this child's, and none of those is after `from`.
  prove every day: Day {
    if has_start_or_change_on(after, day) { has_start_or_change_on(before, day) or day <= from }
  }

  // So a date that's newly checked is past the period, in the first week from `from`.
  prove every day: Day {
    if is_checked_date(after, period, day) and not is_checked_date(before, period, day) {
      day > period.last and is_in_first_week(before, from, day)
    }
  }

  // Their own hours fit on each such date, and nobody else's count has changed.
  prove every day: Day {
    if day > period.last and is_in_first_week(before, from, day) {
      breaks_no_limit(before, after, day)
    }
  }
}
