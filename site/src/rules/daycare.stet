// All that a provider enters.
import json { Json }
import ./calendar { Day, Weekday }
import ./hours { Time }
import ./license { Headcount, License }
import ./people { Child, Helper }

pub type PlanningMonths = Int where 1 <= it <= 36, "Enter 1 to 36 months."

pub data OpeningHours is Json { weekdays: List<Weekday>, from: Time, to: Time }
  where from < to and not weekdays.is_empty()

pub data Daycare is Json {
  license: License,
  open: OpeningHours,
  planning_months: PlanningMonths = 12,
  helper: Helper? = none,
  // These are the children who have a place, including those who start later.
  booked: List<Child> = [],
  waiting: List<Child> = [],
}

pub fn Daycare.has_helper(self, day: Day, quarter: Int) -> Bool {
  @helper is some(helper) and helper.attendance.is_present(day, quarter)
}

// This is the plain count that the claims are written in. The page reads a Forecast, which is
// quicker, and is proved to agree with this.
pub fn Daycare.headcount(self, day: Day, quarter: Int) -> Headcount {
  Headcount {
    children: @booked.count(child => child.attendance.is_present(day, quarter)),
    infants: @booked.count(
      child => child.attendance.is_present(day, quarter) and @license.is_infant(child, day)
    ),
    has_helper: @has_helper(day, quarter),
  }
}
