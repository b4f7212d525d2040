// All that there is to tell a waiting family: when they can start, why not sooner, and what else
// would work.
import ./alternatives { Alternative, alternatives, is_fair }
import ./calendar { Day, weekday_of }
import ./causes { milestones_to_name }
import ./checked_dates { is_checked_date, own_hours_misfit_past }
import ./daycare { Daycare }
import ./forecast { Forecast }
import ./hours { Hours, quarters_per_day }
import ./license { Headcount, License }
import ./milestones { Milestone }
import ./offers
import ./people { Child }

// The times in one day at which a limit is broken, or would be.
pub data Breach { day: Day, hours: Hours, of_infants: Bool, of_children: Bool }

// Whether a booked child counts toward the limit that's broken.
pub fn Breach.involves(self, child: Child, license: License) -> Bool {
  child.attendance.covers(@day)
    and (@of_children or license.is_infant(child, @day))
    and not @hours.shared_with(child.attendance.hours_on(@day)).is_empty()
}

// Returns the first day after today from which some of these times are held for a booked child, who
// starts then or takes them up.
pub fn Breach.held_from(self, child: Child, today: Day) -> Day? {
  (attendance, weekday) = (child.attendance, weekday_of(@day))
  turns: List<Day> = [Int(attendance.first_day)] + attendance.changes.map(it => Int(it.day))
  var days = List<Day>()
  for visit in @hours.shared_with(attendance.hours_on(@day)).visits {
    for quarter in visit.from..visit.to {
      taken_up = turns.filter(it => it <= @day and not attendance.holds(it - 1, weekday, quarter))
      if taken_up.max() is some(day) and day > today { days.push(day) }
    }
  }

  days.min()
}

fn breach_among(license: License, day: Day, counts: [Headcount]) -> Breach {
  Breach {
    day,
    hours: Hours.matching(
      (weekday, quarter) => weekday == weekday_of(day) and not license.allows(counts[quarter])
    ),
    of_infants: counts.any(count => count.infants > license.limits(count).infants),
    of_children: counts.any(count => count.children > license.limits(count).children),
  }
}

fn breach_on(forecast: Forecast, day: Day) -> Breach {
  counts = List.filled_by(quarters_per_day, quarter => forecast.headcount(day, quarter))
  breach_among(forecast.daycare.license, day, counts)
}

// Whether a warning names each limit that's broken on its day, and no other.
spec fn names_the_limits(breach: Breach, daycare: Daycare) -> Bool {
  license = daycare.license
  breach.of_infants == (any quarter in 0..quarters_per_day {
    count = daycare.headcount(breach.day, quarter)
    count.infants > (if count.has_helper { license.with_helper } else { license.alone }).infants
  })
    and breach.of_children == any quarter in 0..quarters_per_day {
      count = daycare.headcount(breach.day, quarter)
      count.children > (if count.has_helper { license.with_helper } else { license.alone }).children
    }
}

spec fn is_within_limits(daycare: Daycare, day: Day) -> Bool {
  every quarter in 0..quarters_per_day { daycare.license.allows(daycare.headcount(day, quarter)) }
}

// Returns the first day on which the booked children break a limit.
pub fn first_breach(forecast: Forecast) -> Breach? {
  spec daycare = forecast.daycare
  claim (result is none) == every day: Day {
    if is_checked_date(daycare, forecast.period, day) { is_within_limits(daycare, day) }
  }

  // The warning names the first such day, and just the quarter hours that are over a limit.
  claim if result is some(breach) {
    is_checked_date(daycare, forecast.period, breach.day)
      and not is_within_limits(daycare, breach.day)
      and (every day in forecast.period.first..breach.day {
        if is_checked_date(daycare, forecast.period, day) { is_within_limits(daycare, day) }
      })
      and every quarter in 0..quarters_per_day {
        breach.hours.has(weekday_of(breach.day), quarter)
          == not daycare.license.allows(daycare.headcount(breach.day, quarter))
      }
  }

  claim if result is some(breach) { names_the_limits(breach, daycare) }

  for day in forecast.dates {
    if forecast.is_over(day) { return breach_on(forecast, day) }
  }

  none
}

// Returns what would be wrong on a day if this child came too.
pub fn breach_with(forecast: Forecast, child: Child, day: Day) -> Breach {
  license = forecast.daycare.license
  counts = List.filled_by(quarters_per_day, quarter => {
    count = forecast.daycare.headcount(day, quarter)
    is_wanted = child.attendance.hours.has(weekday_of(day), quarter)
    if is_wanted { count.plus_one(license.is_infant(child, day)) } else { count }
  })

  breach_among(license, day, counts)
}

// Why a child can't start as soon as the family would like. A Breach here is the last one in the
// way, and `closed` has the day on which they'd otherwise start.
pub type Obstacle =
  | no_hours
  | no_day_left
  | outside_period
  | closed(Day)
  | already_over(Breach)
  | no_room(Breach)

// `milestones` are those that make room for the child, even if that's before they want to start.
pub data Outlook {
  child: Child,
  start: Day?,
  milestones: List<Milestone>,
  obstacle: Obstacle?,
  alternatives: List<Alternative>,
}

pub fn Outlook.new(forecast: Forecast, child: Child) -> Outlook {
  require child.attendance.changes.is_empty()
  claim result.child == child
  claim result.start == offers.earliest_start(forecast, result.child)

  // "There’s room as soon as they want it" is said exactly when that's so.
  claim (result.obstacle is none)
    == (result.start is not none and result.start == offers.wanted_start(child, forecast.period))

  // A family that gets the first day on which she's open for them, and wanted one before it, is
  // told that she's closed, unless a limit is broken in between.
  spec wanted = offers.wanted_start(child, forecast.period)
  claim every day: Day {
    (result.obstacle == :closed(day))
      == (wanted == day
        and forecast.daycare.is_closed(day)
        and result.start == offers.first_possible_start(forecast, child, day)
        and (offers.last_misfit(forecast, child) else day - 1) < day)
  }

  claim every other in result.alternatives {
    offers.is_safe_start(forecast, other.child, other.start)
  }

  claim every other in result.alternatives { is_fair(forecast, child, other, result.start) }

  // It's as safe to take a suggestion only until the earliest start, and to move up then.
  claim every other in result.alternatives {
    hours = other.child.attendance.hours
    offers.is_safe_offer(forecast.daycare, child, hours, other.start, result.start, forecast.period)
  }

  start = offers.earliest_start(forecast, child)
  last_misfit = offers.last_misfit(forecast, child)
  obstacle = obstacle_for(forecast, child, last_misfit)
  Outlook {
    child,
    start,
    milestones: match (last_misfit, start) {
      (some(full_day), some(first_day)) => milestones_to_name(forecast, child, full_day, first_day)
      else => []
    },
    obstacle,
    alternatives: alternatives(forecast, child, start),
  }
}

fn obstacle_for(forecast: Forecast, child: Child, last_misfit: Day?) -> Obstacle? {
  if child.attendance.hours.is_empty() { return :no_hours }
  wanted = offers.wanted_start(child, forecast.period)
    else return if offers.leaves_early_in(child, forecast.period) {
      :no_day_left
    } else {
      :outside_period
    }

  if last_misfit is some(day) and day >= wanted {
    if forecast.is_over(day) { return :already_over(breach_on(forecast, day)) }
    return :no_room(breach_with(forecast, child, day))
  }

  if offers.first_possible_start(forecast, child, wanted) is some(start)
      and own_hours_misfit_past(forecast.daycare, child, start, forecast.period) is some(day) {
    return :no_room(breach_with(forecast, child, day))
  }

  if forecast.is_closed(wanted) { :closed(wanted) } else { none }
}

pub fn Outlook.is_let_in_by(self, milestone: Milestone) -> Bool { @milestones.has(milestone) }

// What ends a family's wait. With `short_stay`, they'd have left before the full day came round.
pub type Cause = milestone(Milestone) | short_stay

pub fn Outlook.causes(self, daycare: Daycare) -> List<Cause> {
  some(:no_room(breach)) = @obstacle else return []
  if leaves_before_it_recurs(daycare, @child, breach.day) { return [:short_stay] }
  @milestones.map(it => Cause.milestone(it))
}

fn leaves_before_it_recurs(daycare: Daycare, child: Child, full_day: Day) -> Bool {
  child.attendance.has_ended_by(daycare.next_open(full_day + 7))
}

// Whether a suggestion leaves out the beginning of a stay, and works only because the stay ends.
pub fn is_for_last_days(forecast: Forecast, suggestion: Alternative) -> Bool {
  child = suggestion.child
  offers.first_possible_start(forecast, child, forecast.period.first) != suggestion.start
    and offers.last_misfit(forecast, child) is some(full_day)
    and leaves_before_it_recurs(forecast.daycare, child, full_day)
}

pub data Setback { name: Text, was: Day, becomes: Day? }

// Returns what booking this child would cost the others who are waiting.
pub fn setbacks(
  forecast: Forecast,
  child: Child,
  hours: Hours,
  start: Day,
  moves_up: Day? = none,
) -> List<Setback> {
  var daycare = copy forecast.daycare
  if not offers.book(edit daycare, child, hours, start, forecast.period, moves_up: moves_up) {
    return []
  }

  afterward = Forecast(daycare, forecast.period)
  daycare.waiting.filter_map(other => {
    was = try offers.earliest_start(forecast, other)
    becomes = offers.earliest_start(afterward, other)
    if becomes == was { none } else { some(Setback { name: other.name, was, becomes }) }
  })
}
