// Rolls the week forward, and counts every quarter hour of every day that has to be checked.
import ./calendar { Day, Period, weekday_of }
import ./daycare { Daycare }
import ./hours { quarters_per_day }
import ./license { Headcount, nobody }

pub data DayCount { quarters: List<Headcount>, is_over: Bool, is_closed: Bool }

spec fn is_count_of(count: DayCount, daycare: Daycare, day: Day) -> Bool {
  count.quarters.size == quarters_per_day
    and count.is_closed == daycare.is_closed(day)
    and (every quarter in 0..quarters_per_day {
      count.quarters[quarter] == daycare.headcount(day, quarter)
    })
    and count.is_over == (any quarter in 0..quarters_per_day {
      not daycare.license.allows(daycare.headcount(day, quarter))
    })
}

fn count_day(daycare: Daycare, day: Day) -> DayCount {
  claim is_count_of(result, daycare, day)

  if daycare.is_closed(day) {
    return DayCount {
      quarters: List.filled(quarters_per_day, nobody),
      is_over: false,
      is_closed: true,
    }
  }

  weekday = weekday_of(day)
  enrolled = daycare.booked.filter(child => child.attendance.covers(day))
  infants = enrolled.filter(child => daycare.license.is_infant(child, day))
  all_hours = enrolled.map(child => child.attendance.hours_on(day))
  infant_hours = infants.map(child => child.attendance.hours_on(day))
  quarters = List.filled_by(quarters_per_day, quarter => Headcount {
    children: all_hours.count(hours => hours.has(weekday, quarter)),
    infants: infant_hours.count(hours => hours.has(weekday, quarter)),
    has_helper: daycare.has_helper(day, quarter),
  })

  prove every quarter in 0..quarters_per_day {
    quarters[quarter].children == daycare.headcount(day, quarter).children
  }

  prove every quarter in 0..quarters_per_day {
    quarters[quarter].infants == daycare.headcount(day, quarter).infants
  }

  is_over = quarters.any(count => not daycare.license.allows(count))
  DayCount { quarters, is_over, is_closed: false }
}

// `dates` has the period's days, and then those past it on which a place is held.
pub type Forecast {
  pub readonly daycare: Daycare,
  pub readonly period: Period,
  pub readonly dates: List<Day>,
  days: List<DayCount>,
  held_days: Map<Day, DayCount>,
}
  claim every day: Day { @dates.has(day) == @daycare.must_check(@period, day) }
  claim every later in 0..@dates.size {
    every earlier in 0..later { @dates[earlier] <= @dates[later] }
  }
  claim @days.size == @period.last - @period.first + 1
  claim every day in @period.first..=@period.last {
    is_count_of(@days[day - @period.first], @daycare, day)
  }
  claim every day: Day {
    @held_days.has(day) == (day > @period.last and @daycare.must_check(@period, day))
  }
  claim every day, count in @held_days { is_count_of(count, @daycare, day) }

pub fn Forecast.new(daycare: Daycare, period: Period) -> Forecast {
  claim identical(result.daycare, daycare) and result.period == period

  days = List.filled_by(period.size(), offset => count_day(daycare, period.first + offset))
  held = daycare.held_days_past(period).keys().sorted()
  var held_days = Map<Day, DayCount>()
  for index, day in held {
    invariant every it: Day { held_days.has(it) == held[..index].has(it) }
    invariant every it, count in held_days { is_count_of(count, daycare, it) }

    held_days[day] = count_day(daycare, day)
  }

  Forecast { daycare, period, dates: period.days() + held, days, held_days }
}

pub fn Forecast.has(self, day: Day) -> Bool {
  claim result == @daycare.must_check(@period, day)

  @period.has(day) or @held_days.has(day)
}

fn Forecast.count_on(self, day: Day) -> read DayCount {
  require @has(day)
  claim is_count_of(result, @daycare, day)

  if day <= @period.last { return @days[day - @period.first] }
  @held_days.get(day) else panic("each held day was counted")
}

pub fn Forecast.headcount(self, day: Day, quarter: Int) -> Headcount {
  require @has(day) and 0 <= quarter < quarters_per_day
  claim result == @daycare.headcount(day, quarter)

  @count_on(day).quarters[quarter]
}

pub fn Forecast.has_room(self, day: Day, quarter: Int, for_infant: Bool) -> Bool {
  @daycare.license.has_room(@headcount(day, quarter), for_infant)
}

// Whether the children who are booked break a limit at any time that day.
pub fn Forecast.is_over(self, day: Day) -> Bool {
  require @has(day)
  claim result == any quarter in 0..quarters_per_day {
    not @daycare.license.allows(@daycare.headcount(day, quarter))
  }

  @count_on(day).is_over
}

pub fn Forecast.is_closed(self, day: Day) -> Bool {
  require @has(day)
  claim result == @daycare.is_closed(day)

  @count_on(day).is_closed
}
