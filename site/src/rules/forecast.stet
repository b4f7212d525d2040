// Rolls the week forward, and counts every quarter hour of every checked date.
import ./calendar { Day, Period, weekday_of }
import ./checked_dates { is_checked_date, whole_dates_past }
import ./daycare { Daycare }
import ./hours { quarters_per_day }
import ./license { Headcount, nobody }

pub data DayCount { quarters: List<Headcount>, is_over: Bool, is_closed: Bool }

spec fn is_count_of(count: DayCount, daycare: Daycare, day: Day) -> Bool {
  count.quarters.size == quarters_per_day
    and count.is_closed == daycare.is_closed(day)
    and (every quarter in 0..quarters_per_day {
      count.quarters[quarter] == daycare.headcount(day, quarter)
    })
    and count.is_over == (any quarter in 0..quarters_per_day {
      not daycare.license.allows(daycare.headcount(day, quarter))
    })
}

fn count_day(daycare: Daycare, day: Day) -> DayCount {
  claim is_count_of(result, daycare, day)

  if daycare.is_closed(day) {
    return DayCount {
      quarters: List.filled(quarters_per_day, nobody),
      is_over: false,
      is_closed: true,
    }
  }

  weekday = weekday_of(day)
  enrolled = daycare.booked.filter(child => child.attendance.covers(day))
  infants = enrolled.filter(child => daycare.license.is_infant(child, day))
  all_hours = enrolled.map(child => child.attendance.hours_on(day))
  infant_hours = infants.map(child => child.attendance.hours_on(day))
  quarters = List.filled_by(quarters_per_day, quarter => Headcount {
    children: all_hours.count(hours => hours.has(weekday, quarter)),
    infants: infant_hours.count(hours => hours.has(weekday, quarter)),
    has_helper: daycare.has_helper(day, quarter),
  })

  prove every quarter in 0..quarters_per_day {
    quarters[quarter].children == daycare.headcount(day, quarter).children
  }

  prove every quarter in 0..quarters_per_day {
    quarters[quarter].infants == daycare.headcount(day, quarter).infants
  }

  is_over = quarters.any(count => not daycare.license.allows(count))
  DayCount { quarters, is_over, is_closed: false }
}

// `dates` has the period's days, and then the whole dates that are checked past it.
pub type Forecast {
  pub readonly daycare: Daycare,
  pub readonly period: Period,
  pub readonly dates: List<Day>,
  counts: List<DayCount>,
  counts_past: Map<Day, DayCount>,
}
  claim every day: Day { @dates.has(day) == is_checked_date(@daycare, @period, day) }
  claim every later in 0..@dates.size {
    every earlier in 0..later { @dates[earlier] <= @dates[later] }
  }
  claim @counts.size == @period.last - @period.first + 1
  claim every day in @period.first..=@period.last {
    is_count_of(@counts[day - @period.first], @daycare, day)
  }
  claim every day: Day {
    @counts_past.has(day) == (day > @period.last and is_checked_date(@daycare, @period, day))
  }
  claim every day, count in @counts_past { is_count_of(count, @daycare, day) }

pub fn Forecast.new(daycare: Daycare, period: Period) -> Forecast {
  claim identical(result.daycare, daycare) and result.period == period

  counts = List.filled_by(period.size(), offset => count_day(daycare, period.first + offset))
  dates_past = whole_dates_past(daycare, period).keys().sorted()
  var counts_past = Map<Day, DayCount>()
  for index, day in dates_past {
    invariant every it: Day { counts_past.has(it) == dates_past[..index].has(it) }
    invariant every it, count in counts_past { is_count_of(count, daycare, it) }

    counts_past[day] = count_day(daycare, day)
  }

  Forecast { daycare, period, dates: period.days() + dates_past, counts, counts_past }
}

pub fn Forecast.has(self, day: Day) -> Bool {
  claim result == is_checked_date(@daycare, @period, day)

  @period.has(day) or @counts_past.has(day)
}

fn Forecast.count_on(self, day: Day) -> read DayCount {
  require @has(day)
  claim is_count_of(result, @daycare, day)

  if day <= @period.last { return @counts[day - @period.first] }
  @counts_past.get(day) else panic("each date past the period was counted")
}

pub fn Forecast.headcount(self, day: Day, quarter: Int) -> Headcount {
  require @has(day) and 0 <= quarter < quarters_per_day
  claim result == @daycare.headcount(day, quarter)

  @count_on(day).quarters[quarter]
}

pub fn Forecast.has_room(self, day: Day, quarter: Int, for_infant: Bool) -> Bool {
  @daycare.license.has_room(@headcount(day, quarter), for_infant)
}

// Whether the children who are booked break a limit at any time that day.
pub fn Forecast.is_over(self, day: Day) -> Bool {
  require @has(day)
  claim result == any quarter in 0..quarters_per_day {
    not @daycare.license.allows(@daycare.headcount(day, quarter))
  }

  @count_on(day).is_over
}

pub fn Forecast.is_closed(self, day: Day) -> Bool {
  require @has(day)
  claim result == @daycare.is_closed(day)

  @count_on(day).is_closed
}
