// All that a provider enters.
import json { Json }
import ./calendar { Day, EnteredDay, Period, Weekday, date_of, months_after, months_old }
import ./hours { Time }
import ./license { Headcount, License }
import ./people { Child, Helper }

pub const max_planning_months = 36

pub type PlanningMonths = Int where 1 <= it <= max_planning_months, "Enter 1 to 36 months."

pub data OpeningHours is Json { weekdays: List<Weekday>, from: Time, to: Time }
  where from < to and not weekdays.is_empty()

pub fn OpeningHours.has(self, weekday: Weekday, quarter: Int) -> Bool {
  @weekdays.has(weekday) and @from <= quarter < @to
}

pub data Daycare is Json {
  license: License,
  open: OpeningHours,
  planning_months: PlanningMonths = 12,
  helper: Helper? = none,
  // These are the children who have a place, including those who start later.
  booked: List<Child> = [],
  waiting: List<Child> = [],
  is_example: Bool = false,
}

// The period is stretched to take in the first week of a child who's booked to start after it, so
// that their place can't be given away. Nobody can be booked more than three years ahead.
pub fn Daycare.period_from(self, today: EnteredDay) -> Period {
  claim result.first == today and result.last >= months_after(today, @planning_months) - 1
  claim every child in @booked {
    start = child.attendance.first_day
    if start <= latest_start(today) { start + 6 <= result.last }
  }

  // It's no longer than that needs, since a full day at its far end turns a family away.
  claim result.last == months_after(today, @planning_months) - 1 or any child in @booked {
    start = child.attendance.first_day
    start <= latest_start(today) and result.last == start + 6
  }

  // However the dates were mistyped, nobody waits on a day that's over three years and a week away.
  claim result.last < months_after(today, 36) + 7

  var last = max(today, months_after(today, @planning_months) - 1)
  for child in @booked {
    start = child.attendance.first_day
    if start <= latest_start(today) { last = max(last, start + 6) }
  }

  Period { first: today, last }
}

pub fn latest_start(today: EnteredDay) -> Day {
  claim months_old(date_of(today), date_of(result)) == 36
  claim months_old(date_of(today), date_of(result - 1)) < 36

  months_after(today, max_planning_months)
}

pub fn Daycare.has_helper(self, day: Day, quarter: Int) -> Bool {
  claim result == match @helper {
    some(helper) => helper.attendance.is_present(day, quarter)
    none => false
  }

  @helper is some(helper) and helper.attendance.is_present(day, quarter)
}

// This is the plain count that the claims are written in. The page reads a Forecast, which is
// quicker, and is proved to agree with this.
pub fn Daycare.headcount(self, day: Day, quarter: Int) -> Headcount {
  Headcount {
    children: @booked.count(child => child.attendance.is_present(day, quarter)),
    infants: @booked.count(
      child => child.attendance.is_present(day, quarter) and @license.is_infant(child, day)
    ),
    has_helper: @has_helper(day, quarter),
  }
}
