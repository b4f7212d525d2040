// Where a limit is broken: by the booked children, for the warning, or with one more child.
import ./calendar { Day, weekday_of }
import ./checked_dates { is_checked_date }
import ./daycare { Daycare }
import ./forecast { Forecast }
import ./hours { Hours, quarters_per_day }
import ./license { Headcount, License }
import ./people { Child }

// The times in one day at which a limit is broken, or would be.
pub data Breach { day: Day, hours: Hours, of_infants: Bool, of_children: Bool }

// Whether a booked child counts toward the limit that's broken.
pub fn Breach.involves(self, child: Child, license: License) -> Bool {
  child.attendance.covers(@day)
    and (@of_children or license.is_infant(child, @day))
    and not @hours.shared_with(child.attendance.hours_on(@day)).is_empty()
}

// Returns the first day after today from which some of these times are held for a booked child, who
// starts then or takes them up.
pub fn Breach.held_from(self, child: Child, today: Day) -> Day? {
  (attendance, weekday) = (child.attendance, weekday_of(@day))
  starts_and_changes: List<Day> =
    [Int(attendance.first_day)] + attendance.changes.map(it => Int(it.day))
  var days = List<Day>()
  for visit in @hours.shared_with(attendance.hours_on(@day)).visits {
    for quarter in visit.from..visit.to {
      taken_up = starts_and_changes.filter(
        it => it <= @day and not attendance.holds(it - 1, weekday, quarter)
      )
      if taken_up.max() is some(day) and day > today { days.push(day) }
    }
  }

  days.min()
}

fn breach_among(license: License, day: Day, counts: [Headcount]) -> Breach {
  Breach {
    day,
    hours: Hours.matching(
      (weekday, quarter) => weekday == weekday_of(day) and not license.allows(counts[quarter])
    ),
    of_infants: counts.any(count => count.infants > license.limits(count).infants),
    of_children: counts.any(count => count.children > license.limits(count).children),
  }
}

pub fn breach_on(forecast: Forecast, day: Day) -> Breach {
  counts = List.filled_by(quarters_per_day, quarter => forecast.headcount(day, quarter))
  breach_among(forecast.daycare.license, day, counts)
}

// Whether a warning names each limit that's broken on its day, and no other.
spec fn names_the_limits(breach: Breach, daycare: Daycare) -> Bool {
  license = daycare.license
  breach.of_infants == (any quarter in 0..quarters_per_day {
    count = daycare.headcount(breach.day, quarter)
    count.infants > (if count.has_helper { license.with_helper } else { license.alone }).infants
  })
    and breach.of_children == any quarter in 0..quarters_per_day {
      count = daycare.headcount(breach.day, quarter)
      count.children > (if count.has_helper { license.with_helper } else { license.alone }).children
    }
}

spec fn is_within_limits(daycare: Daycare, day: Day) -> Bool {
  every quarter in 0..quarters_per_day { daycare.license.allows(daycare.headcount(day, quarter)) }
}

// Returns the first day on which the booked children break a limit.
pub fn first_breach(forecast: Forecast) -> Breach? {
  spec daycare = forecast.daycare
  claim (result is none) == every day: Day {
    if is_checked_date(daycare, forecast.period, day) { is_within_limits(daycare, day) }
  }

  // The warning names the first such day, and just the quarter hours that are over a limit.
  claim if result is some(breach) {
    is_checked_date(daycare, forecast.period, breach.day)
      and not is_within_limits(daycare, breach.day)
      and (every day in forecast.period.first..breach.day {
        if is_checked_date(daycare, forecast.period, day) { is_within_limits(daycare, day) }
      })
      and every quarter in 0..quarters_per_day {
        breach.hours.has(weekday_of(breach.day), quarter)
          == not daycare.license.allows(daycare.headcount(breach.day, quarter))
      }
  }

  claim if result is some(breach) { names_the_limits(breach, daycare) }

  for day in forecast.dates {
    if forecast.is_over(day) { return breach_on(forecast, day) }
  }

  none
}

// Returns what would be wrong on a day if this child came too.
pub fn breach_with(forecast: Forecast, child: Child, day: Day) -> Breach {
  license = forecast.daycare.license
  counts = List.filled_by(quarters_per_day, quarter => {
    count = forecast.daycare.headcount(day, quarter)
    is_wanted = child.attendance.hours.has(weekday_of(day), quarter)
    if is_wanted { count.plus_one(license.is_infant(child, day)) } else { count }
  })

  breach_among(license, day, counts)
}
