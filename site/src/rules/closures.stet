// The dates on which she's closed, such as public holidays.
import json { Json }
import time { Date }
import ./calendar { Day, EnteredDay }
import ./daycare { Daycare }
import ./entry { is_likely }
import ./hours { quarters_per_day }

// Both dates are included.
pub data Closure is Json { first: EnteredDay, last: EnteredDay } where first <= last

pub fn Closure.covers(self, day: Day) -> Bool { @first <= day <= @last }

pub table Mistake   | message: Str {
  no_first_date     | "Enter the first date."
  no_last_date      | "Enter the last date. For a single day, it’s the same as the first."
  unlikely_year     | "Both dates have to be from 2000 to 2099."
  ends_before_start | "The last date can’t be before the first."
}

pub fn Closure.typed(first: Date?, last: Date?) -> Closure fails Mistake {
  claim succeeds
    == (first is some(from)
      and last is some(to)
      and is_likely(from)
      and is_likely(to)
      and from.day_number() <= to.day_number())
  claim if succeeds {
    result.first == first?.day_number() and result.last == last?.day_number()
  }

  (from, to) = (first else fail Mistake.no_first_date, last else fail Mistake.no_last_date)
  first_day = EnteredDay.of(from.day_number()) else fail Mistake.unlikely_year
  last_day = EnteredDay.of(to.day_number()) else fail Mistake.unlikely_year
  if last_day < first_day { fail Mistake.ends_before_start }
  Closure { first: first_day, last: last_day }
}

// Whether the people, the settings, and every count on a date outside a closure are as they were.
spec fn alters_only(closure: Closure, before: Daycare, after: Daycare) -> Bool {
  after.booked == before.booked
    and after.waiting == before.waiting
    and after.helper == before.helper
    and after.license == before.license
    and after.open == before.open
    and after.planning_months == before.planning_months
    and every day: Day {
      if day < closure.first or closure.last < day {
        every quarter in 0..quarters_per_day {
          after.headcount(day, quarter) == before.headcount(day, quarter)
        }
      }
    }
}

pub fn add(edit daycare: Daycare, closure: Closure) {
  claim daycare.closures == old daycare.closures + [closure]
  claim alters_only(closure, old daycare, daycare)

  daycare.closures.push(closure)
}

// Another tab may have removed it already. If it was entered twice, one stays.
pub fn remove(edit daycare: Daycare, closure: Closure) {
  claim every other: Closure {
    had = (old daycare).closures.count(it => it == other)
    daycare.closures.count(it => it == other)
      == if other == closure { max(had - 1, 0) } else { had }
  }

  claim alters_only(closure, old daycare, daycare)

  position = daycare.closures.find(closure) else return
  _ = daycare.closures.remove(position)
}
