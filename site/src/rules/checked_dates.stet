// Which dates the limits are checked on. Most are the days of the planning period.
//
// Anyone's *first week* is checked too. That's the first open date of each weekday, from the day on
// which they start or their hours change. It lies inside the period unless a closure pushes some of
// it past the end. There it's checked in one of two ways:
//
// - A booked start or change holds a place, so its *whole dates* are checked, like days of the
//   period. They count for every offer, and for the warning.
// - A waiting family's start holds nothing yet, so only their *own hours* need room, and that
//   counts for their offer alone.
import ./calendar { Day, EnteredDay, Period, date_of, months_after, months_old, weekday_of }
import ./daycare { Daycare, max_planning_months }
import ./hours { quarters_per_day }
import ./people { Attendance, Child }

// Returns the day three years ahead. A start or a change of hours after it holds no place yet.
pub fn latest_start(today: EnteredDay) -> Day {
  claim months_old(date_of(today), date_of(result)) == 36
  claim months_old(date_of(today), date_of(result - 1)) < 36

  months_after(today, max_planning_months)
}

// Whether a booked child or the helper has a change of hours on a day of their stay.
spec fn has_change_on(daycare: Daycare, day: Day) -> Bool {
  (any child in daycare.booked { changes_in_stay_on(child.attendance, day) })
    or (daycare.helper is some(helper) and changes_in_stay_on(helper.attendance, day))
}

spec fn changes_in_stay_on(attendance: Attendance, day: Day) -> Bool {
  attendance.first_day <= day <= (attendance.last_day else day)
    and any change in attendance.changes { change.day == day }
}

pub spec fn has_start_or_change_on(daycare: Daycare, day: Day) -> Bool {
  (any child in daycare.booked { child.attendance.first_day == day }) or has_change_on(daycare, day)
}

// Returns the days on which a booked child starts, or someone's hours change inside their stay.
fn starts_and_changes(daycare: Daycare) -> List<Day> {
  claim every day: Day { result.has(day) == has_start_or_change_on(daycare, day) }

  starts = daycare.booked.map(child => Int(child.attendance.first_day))
  changes = daycare.booked.flat_map(child => change_days(child.attendance))
  helper = daycare.helper else return starts + changes
  starts + changes + change_days(helper.attendance)
}

fn change_days(attendance: Attendance) -> List<Day> {
  claim every day: Day { result.has(day) == changes_in_stay_on(attendance, day) }

  attendance.changes_in_stay().map(change => Int(change.day))
}

// The period is stretched to take in seven days from each booked start or change of hours, so that
// the place can't be given away. It looks three years ahead for them.
pub fn planning_period(daycare: Daycare, today: EnteredDay) -> Period {
  claim result.first == today and result.last >= months_after(today, daycare.planning_months) - 1
  claim every child in daycare.booked {
    start = child.attendance.first_day
    if start <= latest_start(today) { start + 6 <= result.last }
  }

  claim every day: Day {
    if day <= latest_start(today) and has_change_on(daycare, day) { day + 6 <= result.last }
  }

  // It's no longer than that needs, since a full day at its far end turns a family away.
  claim result.last == months_after(today, daycare.planning_months) - 1
    or (result.last - 6 <= latest_start(today) and has_change_on(daycare, result.last - 6))
    or any child in daycare.booked {
      start = child.attendance.first_day
      start <= latest_start(today) and result.last == start + 6
    }

  // However the dates were mistyped, nobody waits on a day that's over three years and a week away.
  claim result.last < months_after(today, 36) + 7

  latest = latest_start(today)
  var last = max(today, months_after(today, daycare.planning_months) - 1)
  if starts_and_changes(daycare).filter(day => day <= latest).max() is some(day) {
    last = max(last, day + 6)
  }

  Period { first: today, last }
}

// Whether a booked start or change of hours holds a place from this day. It does if the period was
// stretched to take in its seven days, which is when it's within three years.
spec fn is_held_from(daycare: Daycare, period: Period, from: Day) -> Bool {
  has_start_or_change_on(daycare, from) and from + 6 <= period.last
}

pub proof fn is_held_within_three_years(daycare: Daycare, today: EnteredDay, from: Day) {
  claim is_held_from(daycare, planning_period(daycare, today), from)
    == (has_start_or_change_on(daycare, from) and from <= latest_start(today))
}

fn held_starts_and_changes(daycare: Daycare, period: Period) -> List<Day> {
  claim every day: Day { result.has(day) == is_held_from(daycare, period, day) }

  starts_and_changes(daycare).filter(from => from + 6 <= period.last)
}

// Whether a date is the first open one of its weekday, from a day on.
pub spec fn is_in_first_week(daycare: Daycare, from: Day, day: Day) -> Bool {
  from <= day and not daycare.is_closed(day) and every earlier in from..day {
    if (day - earlier) % 7 == 0 { daycare.is_closed(earlier) }
  }
}

fn first_week(daycare: Daycare, from: Day) -> List<Day> {
  claim every day: Day { result.has(day) == is_in_first_week(daycare, from, day) }

  var dates = List<Day>()
  for first in from..=from + 6 { dates.push(daycare.next_open(first)) }
  dates
}

// Returns the dates of a first week that closures have pushed past the period.
pub fn first_week_past(daycare: Daycare, from: Day, period: Period) -> List<Day> {
  claim every day: Day {
    result.has(day) == (day > period.last and is_in_first_week(daycare, from, day))
  }

  first_week(daycare, from).filter(day => day > period.last)
}

// Whether every offer, and the warning, has to answer for the whole of a date.
pub spec fn is_checked_date(daycare: Daycare, period: Period, day: Day) -> Bool {
  period.first <= day
    and (day <= period.last or any from: Day {
      is_held_from(daycare, period, from) and is_in_first_week(daycare, from, day)
    })
}

// No closure hides a booked start or change of hours that's up to three years ahead. The first open
// date of each weekday from then on is checked, unless it has gone by.
pub proof fn no_closure_hides(daycare: Daycare, today: EnteredDay, from: Day, day: Day) {
  require has_start_or_change_on(daycare, from) and from <= latest_start(today)
  require is_in_first_week(daycare, from, day) and today <= day
  claim is_checked_date(daycare, planning_period(daycare, today), day)
}

// Returns the whole dates that are checked past the period, since a place is held on them.
pub fn whole_dates_past(daycare: Daycare, period: Period) -> Set<Day> {
  claim every day: Day {
    result.has(day) == (day > period.last and is_checked_date(daycare, period, day))
  }

  held_from = held_starts_and_changes(daycare, period)
  var days = List<Day>()
  for index, from in held_from {
    invariant every day: Day {
      days.has(day)
        == (day > period.last
          and any done in held_from[..index] { is_in_first_week(daycare, done, day) })
    }

    days.append(first_week_past(daycare, from, period))
  }

  Set.of(days)
}

// Closures may cover a weekday from a family's start to the end of the period. It could then be
// always full and go unchecked, so their own hours need room on the date when it next comes round.
pub spec fn own_hours_fit_past(daycare: Daycare, child: Child, start: Day, period: Period) -> Bool {
  every day: Day {
    if day > period.last and is_in_first_week(daycare, start, day) {
      own_hours_fit(daycare, child, day)
    }
  }
}

// Returns the last date past the period on which a family's own hours need room, and have none.
pub fn own_hours_misfit_past(daycare: Daycare, child: Child, start: Day, period: Period) -> Day? {
  claim (result is none) == own_hours_fit_past(daycare, child, start, period)

  first_week_past(daycare, start, period)
    .filter(day => not own_hours_fit(daycare, child, day))
    .max()
}

// Whether a child's own hours have room on a date, even if a limit is broken at another time.
pub fn own_hours_fit(daycare: Daycare, child: Child, day: Day) -> Bool {
  claim result
    == (child.attendance.has_ended_by(day) or every quarter in 0..quarters_per_day {
      if child.attendance.hours_on(day).has(weekday_of(day), quarter) {
        daycare.license.has_room(
          daycare.headcount(day, quarter),
          daycare.license.is_infant(child, day),
        )
      }
    })

  if child.attendance.has_ended_by(day) { return true }
  is_infant = daycare.license.is_infant(child, day)
  for visit in child.attendance.hours_on(day).visits {
    if visit.weekday != weekday_of(day) { continue }
    for quarter in visit.from..visit.to {
      if not daycare.license.has_room(daycare.headcount(day, quarter), is_infant) { return false }
    }
  }

  true
}
