// All that there is to tell a waiting family: when they can start, why not sooner, and what else
// would work.
import ./booking { is_safe_offer }
import ./breaches { Breach, breach_on, breach_with }
import ./calendar { Day }
import ./causes { milestones_to_name }
import ./checked_dates { own_hours_misfit_past }
import ./daycare { Daycare }
import ./forecast { Forecast }
import ./milestones { Milestone }
import ./offers
import ./people { Child }
import ./suggestions { Suggestion, suggestions, is_fair }

// Why a child can't start as soon as the family would like. A Breach here is the last one in the
// way, and `in_closure` has the day on which they'd otherwise start.
pub type Obstacle =
  | no_hours
  | no_day_left
  | outside_period
  | in_closure(Day)
  | already_over(Breach)
  | no_room(Breach)

// `milestones` are those that make room for the child, even if that's before they want to start.
pub data Outlook {
  child: Child,
  start: Day?,
  milestones: List<Milestone>,
  obstacle: Obstacle?,
  suggestions: List<Suggestion>,
}

pub fn Outlook.new(forecast: Forecast, child: Child) -> Outlook {
  require child.attendance.changes.is_empty()
  claim result.child == child
  claim result.start == offers.earliest_start(forecast, result.child)

  // "There’s room as soon as they want it" is said exactly when that's so.
  claim (result.obstacle is none)
    == (result.start is not none and result.start == offers.wanted_start(child, forecast.period))

  // A family that gets the first day on which she's open for them, and wanted one before it, is
  // told that she's closed, unless a limit is broken in between.
  spec wanted = offers.wanted_start(child, forecast.period)
  claim every day: Day {
    (result.obstacle == :in_closure(day))
      == (wanted == day
        and forecast.daycare.is_closed(day)
        and result.start == offers.first_possible_start(forecast, child, day)
        and (offers.last_misfit(forecast, child) else day - 1) < day)
  }

  claim every other in result.suggestions {
    offers.is_safe_start(forecast, other.child, other.start)
  }

  claim every other in result.suggestions { is_fair(forecast, child, other, result.start) }

  // It's as safe to take a suggestion only until the earliest start, and to move up then.
  claim every other in result.suggestions {
    hours = other.child.attendance.hours
    is_safe_offer(forecast.daycare, child, hours, other.start, result.start, forecast.period)
  }

  start = offers.earliest_start(forecast, child)
  last_misfit = offers.last_misfit(forecast, child)
  obstacle = obstacle_for(forecast, child, last_misfit)
  Outlook {
    child,
    start,
    milestones: match (last_misfit, start) {
      (some(full_day), some(first_day)) => milestones_to_name(forecast, child, full_day, first_day)
      else => []
    },
    obstacle,
    suggestions: suggestions(forecast, child, start),
  }
}

fn obstacle_for(forecast: Forecast, child: Child, last_misfit: Day?) -> Obstacle? {
  if child.attendance.hours.is_empty() { return :no_hours }
  wanted = offers.wanted_start(child, forecast.period)
    else return if offers.leaves_early_in(child, forecast.period) {
      :no_day_left
    } else {
      :outside_period
    }

  if last_misfit is some(day) and day >= wanted {
    if forecast.is_over(day) { return :already_over(breach_on(forecast, day)) }
    return :no_room(breach_with(forecast, child, day))
  }

  if offers.first_possible_start(forecast, child, wanted) is some(start)
      and own_hours_misfit_past(forecast.daycare, child, start, forecast.period) is some(day) {
    return :no_room(breach_with(forecast, child, day))
  }

  if forecast.is_closed(wanted) { :in_closure(wanted) } else { none }
}

pub fn Outlook.is_let_in_by(self, milestone: Milestone) -> Bool { @milestones.has(milestone) }

// What ends a family's wait. With `short_stay`, they'd have left before the full day came round.
pub type Cause = milestone(Milestone) | short_stay

pub fn Outlook.causes(self, daycare: Daycare) -> List<Cause> {
  some(:no_room(breach)) = @obstacle else return []
  if leaves_before_it_recurs(daycare, @child, breach.day) { return [:short_stay] }
  @milestones.map(it => Cause.milestone(it))
}

fn leaves_before_it_recurs(daycare: Daycare, child: Child, full_day: Day) -> Bool {
  child.attendance.has_ended_by(daycare.next_open(full_day + 7))
}

// Whether a suggestion leaves out the beginning of a stay, and works only because the stay ends.
pub fn is_for_last_days(forecast: Forecast, suggestion: Suggestion) -> Bool {
  child = suggestion.child
  offers.first_possible_start(forecast, child, forecast.period.first) != suggestion.start
    and offers.last_misfit(forecast, child) is some(full_day)
    and leaves_before_it_recurs(forecast.daycare, child, full_day)
}
