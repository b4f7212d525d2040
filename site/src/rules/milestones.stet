// The days on which something changes, and the room that each change makes.
import ./calendar { Day, Period, Weekday, next_date_of, weekday_of }
import ./daycare { Daycare }
import ./forecast { Forecast }
import ./hours { Hours }
import ./license { Headcount, License, preschool_months }
import ./people { Attendance, Child }

pub type Kind =
  | outgrows_infancy
  | turns_three
  | starts
  | leaves(as_infant: Bool)
  | changes_hours(as_infant: Bool)
  | helper_starts
  | helper_leaves
  | helper_changes_hours

// `attendance` is that of the person that it happens to.
pub data Milestone { day: Day, kind: Kind, name: Text, attendance: Attendance }

// Someone who leaves is still there on their last day.
pub fn Milestone.takes_effect(self) -> Day {
  if @kind is :leaves(_) | :helper_leaves { @day + 1 } else { @day }
}

// Returns the milestones in the planning period, in order.
pub fn milestones_in(forecast: Forecast) -> List<Milestone> {
  milestones_of(forecast.daycare, forecast.period)
}

pub fn milestones_of(daycare: Daycare, period: Period) -> List<Milestone> {
  license = daycare.license
  var found = List<Milestone>()
  for child in daycare.booked {
    (name, attendance) = (child.name, child.attendance)
    as_infant = attendance.last_day is some(last) and license.is_infant(child, last)
    found.append(comings_and_goings(name, attendance, :starts, :leaves(as_infant)))
    for change in attendance.changes_in_stay() {
      kind = Kind.changes_hours(license.is_infant(child, change.day - 1))
      found.push(Milestone { day: change.day, kind, name, attendance })
    }

    var birthdays: List<(Day, Kind)> = [(child.turns(license.infant_months), :outgrows_infancy)]
    if license.infant_months < preschool_months {
      birthdays.push((child.turns(preschool_months), :turns_three))
    }

    for (day, kind) in birthdays {
      if attendance.covers(day - 1) and attendance.covers(day) {
        found.push(Milestone { day, kind, name, attendance })
      }
    }
  }

  if daycare.helper is some(helper) {
    (name, attendance) = (helper.name, helper.attendance)
    found.append(comings_and_goings(name, attendance, :helper_starts, :helper_leaves))
    for change in attendance.changes_in_stay() {
      found.push(Milestone { day: change.day, kind: :helper_changes_hours, name, attendance })
    }
  }

  // Someone who starts today is already here. That's everyone, on the day that they're all entered.
  found.retain(it => it.day > period.first or it.kind is not :starts | :helper_starts)
  found.filter(it => period.has(it.day)).sorted_by(it => it.day)
}

fn comings_and_goings(
  name: Str,
  attendance: Attendance,
  starts: Kind,
  leaves: Kind,
) -> List<Milestone> {
  start = Milestone { day: attendance.first_day, kind: starts, name, attendance }
  last_day = attendance.last_day else return [start]
  [start, Milestone { ..start, day: last_day, kind: leaves }]
}

// Two dates of one weekday, on either side of a change. They're a week apart, unless she's closed
// on those in between.
data Turn { before: Day, after: Day }

fn turn_at(daycare: Daycare, from: Day, weekday: Weekday) -> Turn {
  day = next_date_of(weekday, from)
  Turn { before: daycare.last_open(day - 7), after: daycare.next_open(day) }
}

// Whether this bears on a quarter hour when its weekday next comes round. A child has to give the
// quarter hour up, or the helper to take it on, and no later change may take that back by the day.
fn Milestone.bears_on(self, turn: Turn, quarter: Int) -> Bool {
  (from, day, weekday) = (@takes_effect(), turn.after, weekday_of(turn.after))
  holds_it = @attendance.holds(from - 1, weekday, quarter)
  match @kind {
    :outgrows_infancy => is_counted_since(@attendance, from, turn, quarter)
    :leaves(_) | :changes_hours(_) => holds_it
      and not any_day(@attendance, from, day, it => @attendance.holds(it, weekday, quarter))
    :helper_starts =>
      not any_day(@attendance, from, day, it => not @attendance.holds(it, weekday, quarter))
    :helper_changes_hours => not holds_it
      and @attendance.covers(from - 1)
      and not any_day(@attendance, from, day, it => not @attendance.holds(it, weekday, quarter))
    :turns_three | :starts | :helper_leaves => false
  }
}

// Whether something about a person's hours is so on any of these days. A closure may put them years
// apart, so this only tries the days on which their hours can become different.
fn any_day(attendance: Attendance, first: Day, last: Day, is_so: pure fn(Day) -> Bool) -> Bool {
  is_so(first)
    or (first < attendance.first_day <= last and is_so(attendance.first_day))
    or (attendance.last_day is some(day) and first <= day < last and is_so(day + 1))
    or attendance.changes.any(it => first < it.day <= last and is_so(it.day))
}

// Whether something would be so after a turn, had it not ended after `since`. What was so before
// the turn hasn't ended just because it pauses on `since`.
fn would_last(attendance: Attendance, since: Day, turn: Turn, is_so: pure fn(Day) -> Bool) -> Bool {
  is_so(since)
    or is_so(turn.after)
    or (is_so(turn.before) and any_day(attendance, since, turn.after, is_so))
}

// Whether a child would be there in a quarter hour, had they given up no hours after `since`.
fn is_counted_since(attendance: Attendance, since: Day, turn: Turn, quarter: Int) -> Bool {
  would_last(attendance, since, turn, it => attendance.holds(it, weekday_of(turn.after), quarter))
}

// Hours that have room for one more child, and wouldn't without a milestone and any that follow it
// that week. `narrows_on` is the first day on which some of that room is gone again.
pub data Opening { for_infant: Bool, hours: Hours, narrows_on: Day? }

// A booked child, and whether they were an infant on the eve of a milestone.
data Stay { attendance: Attendance, was_infant: Bool }

pub fn Milestone.openings(self, forecast: Forecast) -> List<Opening> {
  (from, daycare) = (@takes_effect(), forecast.daycare)
  stays = daycare.booked.map(child => Stay {
    attendance: child.attendance,
    was_infant: daycare.license.is_infant(child, from - 1),
  })

  turns = Weekday.all.map(weekday => turn_at(daycare, from, weekday))
  var found = List<Opening>()
  for for_infant in [true, false] {
    hours = Hours.matching((weekday, quarter) => {
      turn = turns[Int(weekday)]
      if not @bears_on(turn, quarter) { return false }

      // The week may run past the end of the forecast.
      if not daycare.license.has_room(daycare.headcount(turn.after, quarter), for_infant) {
        return false
      }

      if had_room_before_closing(forecast, from, turn, quarter, for_infant) { return false }
      otherwise = count_otherwise(daycare, stays, from - 1, turn, quarter)
      eases(@kind, daycare.license, otherwise, for_infant)
    })

    if hours.is_empty() { continue }
    narrows_on = first_day_without_room(forecast, hours, from, for_infant)
    found.push(Opening { for_infant, hours, narrows_on })
  }

  found
}

// Hours that were only full while she was closed, as in the helper's week off, were never full.
fn had_room_before_closing(
  forecast: Forecast,
  from: Day,
  turn: Turn,
  quarter: Int,
  for_infant: Bool,
) -> Bool {
  daycare = forecast.daycare
  (turn.before < from - 7 or daycare.is_closed(from - 1))
    and forecast.period.has(turn.before)
    and forecast.has_room(turn.before, quarter, for_infant)
}

// Returns what a quarter hour's count would be, had nothing made room after the day `since`. Twins'
// birthdays have to be undone together, or each would seem to make no difference.
fn count_otherwise(
  daycare: Daycare,
  stays: [Stay],
  since: Day,
  turn: Turn,
  quarter: Int,
) -> Headcount {
  weekday = weekday_of(turn.after)
  has_helper = daycare.helper is some(helper)
    and not would_last(
      helper.attendance,
      since,
      turn,
      it => not helper.attendance.holds(it, weekday, quarter),
    )
  var count = Headcount { children: 0, infants: 0, has_helper }
  for stay in stays {
    if is_counted_since(stay.attendance, since, turn, quarter) {
      count = count.plus_one(stay.was_infant)
    }
  }

  count
}

// Returns the changes that make room for a child, in the order in which they take effect. Their
// last full day comes round again with room in it, so whatever made it happened in between. That's
// a week later, unless she's closed then, which may put it past the period.
pub fn openers_for(forecast: Forecast, child: Child, full_day: Day, start: Day) -> List<Milestone> {
  if forecast.is_over(full_day) { return [] }
  (license, hours) = (forecast.daycare.license, child.attendance.hours)
  own_birthday = Milestone {
    day: child.turns(license.infant_months),
    kind: :outgrows_infancy,
    name: child.name,
    attendance: Attendance { hours, first_day: child.born },
  }

  // A family that wants to start later only needs an infant's place if they'll have an infant then.
  was_wanted = child.born <= full_day and child.attendance.covers(full_day)
  is_infant = license.is_infant(child, if was_wanted { full_day } else { start })
  turn = Turn { before: full_day, after: forecast.daycare.next_open(full_day + 7) }
  period = Period { ..forecast.period, last: max(forecast.period.last, turn.after) }
  easing = (milestones_of(forecast.daycare, period) + [own_birthday])
    .filter(it => it.relieves(forecast, turn, hours, is_infant))
    .sorted_by(it => it.takes_effect())

  is_still_infant = is_infant and license.is_infant(child, turn.after)
  needed = until_enough(easing, day => {
    later = easing.filter(it => it.takes_effect() > day)
    has_room_without(later, forecast.daycare, turn, hours, is_still_infant)
  })

  needed.filter(it => not child.attendance.has_ended_by(it.takes_effect()))
}

// Returns the changes up to the first day by which they're enough.
fn until_enough(changes: [Milestone], is_enough_by: pure fn(Day) -> Bool) -> List<Milestone> {
  // A wait never loses its last cause, and a change is left out exactly when it comes too late.
  claim result.is_empty() == changes.is_empty()
  claim every change in changes {
    result.has(change) == not any earlier in changes {
      earlier.takes_effect() < change.takes_effect() and is_enough_by(earlier.takes_effect())
    }
  }

  days = changes.map(it => it.takes_effect())
  last_needed = days.filter(day => is_enough_by(day)).min() else return changes
  changes.filter(it => it.takes_effect() <= last_needed)
}

// Whether one more child would fit in these hours after a turn, had some changes not happened. All
// else is as it will be then, so a child who starts or takes up hours in the meantime is counted.
fn has_room_without(
  changes: [Milestone],
  daycare: Daycare,
  turn: Turn,
  hours: Hours,
  for_infant: Bool,
) -> Bool {
  for visit in hours.visits_on(weekday_of(turn.after)) {
    for quarter in visit.from..visit.to {
      var count = daycare.headcount(turn.after, quarter)
      for change in changes {
        if change.bears_on(turn, quarter) { count = undone(change.kind, count) }
      }

      if not daycare.license.has_room(count, for_infant) { return false }
    }
  }

  true
}

// Returns what a count would be without the room that this kind of milestone makes.
fn undone(kind: Kind, count: Headcount) -> Headcount {
  match kind {
    :outgrows_infancy => Headcount { ..count, infants: count.infants + 1 }
    :leaves(as_infant) | :changes_hours(as_infant) => count.plus_one(as_infant)
    :helper_starts | :helper_changes_hours => Headcount { ..count, has_helper: false }
    :turns_three | :starts | :helper_leaves => count
  }
}

// Whether this eases a limit that one more child would break in these hours of a day, by the time
// that the day comes round again.
fn Milestone.relieves(
  self,
  forecast: Forecast,
  turn: Turn,
  hours: Hours,
  for_infant: Bool,
) -> Bool {
  day = turn.before
  if not (day < @takes_effect() <= turn.after) { return false }

  // A helper makes room by being there afterward, and a child by having been there before.
  counted_on = if @kind is :helper_starts | :helper_changes_hours { turn.after } else { day }
  for visit in hours.visits_on(weekday_of(day)) {
    for quarter in visit.from..visit.to {
      if not @attendance.is_present(counted_on, quarter) { continue }
      if not @bears_on(turn, quarter) { continue }
      count = forecast.headcount(day, quarter)
      if eases(@kind, forecast.daycare.license, count, for_infant) { return true }
    }
  }

  false
}

// Whether this kind of milestone eases a limit that one more child would break.
fn eases(kind: Kind, license: License, count: Headcount, for_infant: Bool) -> Bool {
  (wanted, limits) = (count.plus_one(for_infant), license.limits(count))
  (of_children, of_infants) = (wanted.children > limits.children, wanted.infants > limits.infants)
  match kind {
    :outgrows_infancy => of_infants
    :leaves(as_infant) | :changes_hours(as_infant) => of_children or (as_infant and of_infants)
    :helper_starts | :helper_changes_hours => (of_children
        and license.with_helper.children > limits.children)
      or (of_infants and license.with_helper.infants > limits.infants)
    :turns_three | :starts | :helper_leaves => false
  }
}

fn first_day_without_room(forecast: Forecast, hours: Hours, from: Day, for_infant: Bool) -> Day? {
  for day in from..=forecast.period.last {
    if forecast.is_closed(day) { continue }
    for visit in hours.visits_on(weekday_of(day)) {
      for quarter in visit.from..visit.to {
        if not forecast.has_room(day, quarter, for_infant) { return day }
      }
    }
  }

  none
}
