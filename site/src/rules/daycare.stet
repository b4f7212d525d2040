// All that a provider enters.
import json { Json }
import extra/sortable/moves { Move }
import ./calendar { Day, EnteredDay, Period, Weekday, date_of, months_after, months_old }
import ./closures { Closure }
import ./hours { Hours, Time, quarters_per_day }
import ./license { Headcount, License, nobody }
import ./people { Attendance, Child, Helper }

pub const max_planning_months = 36

pub type PlanningMonths = Int where 1 <= it <= max_planning_months, "Enter 1 to 36 months."

pub data OpeningHours is Json { weekdays: List<Weekday>, from: Time, to: Time }
  where from < to and not weekdays.is_empty()

pub fn OpeningHours.has(self, weekday: Weekday, quarter: Int) -> Bool {
  @weekdays.has(weekday) and @from <= quarter < @to
}

// Returns the part of someone's hours in which she's closed.
pub fn OpeningHours.closed_part(self, hours: Hours) -> Hours {
  // Arriving as she opens, or leaving as she closes, is inside.
  claim every weekday: Weekday {
    every quarter in 0..quarters_per_day {
      is_inside = @weekdays.has(weekday) and @from <= quarter and quarter + 1 <= @to
      result.has(weekday, quarter) == (hours.has(weekday, quarter) and not is_inside)
    }
  }

  Hours.matching((weekday, quarter) => hours.has(weekday, quarter) and not @has(weekday, quarter))
}

// Only this file can change the two lists, so no handler can break the claims on them.
pub type Daycare {
  pub license: License,
  pub open: OpeningHours,
  pub planning_months: PlanningMonths = 12,
  pub helper: Helper? = none,
  // These are the children who have a place, including those who start later.
  pub readonly booked: List<Child> = [],
  pub readonly waiting: List<Child> = [],
  pub is_example: Bool = false,
  pub closures: List<Closure> = [],
}
  // Every child has an id of their own, and is on just one of the two lists.
  // allow(slow-guard): a home daycare has a few dozen children at most.
  claim have_own_ids(@booked) and have_own_ids(@waiting)
  // allow(slow-guard): as above.
  claim every child in @booked {
    every other in @waiting { child.id != other.id }
  }
  claim have_no_changes(@waiting)

pub Daycare is Json

spec fn have_own_ids(children: [Child]) -> Bool {
  every later in 0..children.size {
    every earlier in 0..later { children[earlier].id != children[later].id }
  }
}

// A waiting family asks for one set of hours.
pub fn have_no_changes(children: [Child]) -> Bool {
  children.all(child => child.attendance.changes.is_empty())
}

pub fn Daycare.new(license: License, open: OpeningHours) -> Daycare { Daycare { license, open } }

// Whether two daycares differ in nothing but their people.
pub spec fn has_same_settings(before: Daycare, after: Daycare) -> Bool {
  after == Daycare { ..before, helper: after.helper, booked: after.booked, waiting: after.waiting }
}

pub spec fn without(children: [Child], id: Int) -> [Child] { children.filter(it => it.id != id) }

// Whether a child has kept their position in a list, or joined its end, with the others untouched.
pub spec fn is_put_in(before: [Child], child: Child, after: [Child]) -> Bool {
  if before.any(it => it.id == child.id) {
    after.size == before.size and every index, was in before {
      after[index] == if was.id == child.id { child } else { was }
    }
  } else {
    after == before + [child]
  }
}

// Adds a child to the booked ones, in place of whoever has their id on either list.
pub fn Daycare.put_booked(edit self, child: Child) {
  claim is_put_in(old @booked, child, @booked) and @waiting == without(old @waiting, child.id)
  claim has_same_settings(old self, self) and @helper == old @helper

  @waiting.retain(other => other.id != child.id)
  put_in(edit @booked, child)
}

pub fn Daycare.put_waiting(edit self, child: Child) {
  require child.attendance.changes.is_empty()
  claim is_put_in(old @waiting, child, @waiting) and @booked == without(old @booked, child.id)
  claim has_same_settings(old self, self) and @helper == old @helper

  @booked.retain(other => other.id != child.id)
  put_in(edit @waiting, child)
}

fn put_in(edit children: List<Child>, child: Child) {
  match children.find_where(other => other.id == child.id) {
    some(position) => children[position] = child
    none => children.push(child)
  }
}

pub fn Daycare.remove_child(edit self, id: Int) {
  claim @booked == without(old @booked, id) and @waiting == without(old @waiting, id)
  claim has_same_settings(old self, self) and @helper == old @helper

  @booked.retain(child => child.id != id)
  @waiting.retain(child => child.id != id)
}

pub fn Daycare.reorder_waiting(edit self, move: Move<Int>) {
  claim is_permutation(@waiting, old @waiting)
  claim without(@waiting, move.id) == without(old @waiting, move.id)
  claim has_same_settings(old self, self) and @helper == old @helper and @booked == old @booked

  move.apply(edit @waiting, child => child.id)
}

// Replaces both lists, and numbers the children afresh.
pub fn Daycare.set_children(edit self, booked: [Child], waiting: [Child]) {
  require have_no_changes(waiting)
  claim differ_only_in_ids(booked, @booked) and differ_only_in_ids(waiting, @waiting)
  claim has_same_settings(old self, self) and @helper == old @helper

  @booked = List.filled_by(booked.size, index => Child { ..booked[index], id: index + 1 })
  @waiting =
    List.filled_by(waiting.size, index => Child { ..waiting[index], id: booked.size + index + 1 })
}

pub spec fn differ_only_in_ids(before: [Child], after: [Child]) -> Bool {
  after.size == before.size
    and every index, child in after { child == Child { ..before[index], id: child.id } }
}

// Whether a booked child or the helper has a change of hours on a day of their stay.
spec fn Daycare.has_change_on(self, day: Day) -> Bool {
  (any child in @booked { changes_in_stay_on(child.attendance, day) })
    or (@helper is some(helper) and changes_in_stay_on(helper.attendance, day))
}

spec fn changes_in_stay_on(attendance: Attendance, day: Day) -> Bool {
  attendance.first_day <= day <= (attendance.last_day else day)
    and any change in attendance.changes { change.day == day }
}

// The period is stretched to take in the first week of a child who's booked to start after it, or
// of a change of hours, so that the place can't be given away. It looks three years ahead for them.
pub fn Daycare.period_from(self, today: EnteredDay) -> Period {
  claim result.first == today and result.last >= months_after(today, @planning_months) - 1
  claim every child in @booked {
    start = child.attendance.first_day
    if start <= latest_start(today) { start + 6 <= result.last }
  }

  claim every day: Day {
    if day <= latest_start(today) and @has_change_on(day) { day + 6 <= result.last }
  }

  // It's no longer than that needs, since a full day at its far end turns a family away.
  claim result.last == months_after(today, @planning_months) - 1
    or (result.last - 6 <= latest_start(today) and @has_change_on(result.last - 6))
    or any child in @booked {
      start = child.attendance.first_day
      start <= latest_start(today) and result.last == start + 6
    }

  // However the dates were mistyped, nobody waits on a day that's over three years and a week away.
  claim result.last < months_after(today, 36) + 7

  var last = max(today, months_after(today, @planning_months) - 1)
  for index, child in @booked {
    invariant every done in @booked[..index] {
      every day: Day {
        if day <= latest_start(today) and changes_in_stay_on(done.attendance, day) {
          day + 6 <= last
        }
      }
    }

    start = child.attendance.first_day
    if start <= latest_start(today) { last = max(last, start + 6) }
    if last_change(child.attendance, today) is some(day) { last = max(last, day + 6) }
  }

  if @helper is some(helper) and last_change(helper.attendance, today) is some(day) {
    last = max(last, day + 6)
  }

  Period { first: today, last }
}

pub spec fn Daycare.has_start_or_change_on(self, day: Day) -> Bool {
  (any child in @booked { child.attendance.first_day == day }) or @has_change_on(day)
}

// Whether a date is the first open one of its weekday, from a day on.
pub spec fn Daycare.is_first_open(self, from: Day, day: Day) -> Bool {
  from <= day and not @is_closed(day) and every earlier in from..day {
    if (day - earlier) % 7 == 0 { @is_closed(earlier) }
  }
}

// Whether the offers and the warning have to answer for a date. A closure may put the first week of
// a booked start or change of hours past the period, and it's then checked there.
pub spec fn Daycare.must_check(self, period: Period, day: Day) -> Bool {
  period.first <= day
    and (day <= period.last or any from: Day {
      from + 6 <= period.last and @has_start_or_change_on(from) and @is_first_open(from, day)
    })
}

// Returns the days on which a booked child starts, or someone's hours change inside their stay.
fn Daycare.starts_and_changes(self) -> List<Day> {
  claim every day: Day { result.has(day) == @has_start_or_change_on(day) }

  starts = @booked.map(child => Int(child.attendance.first_day))
  changes = @booked.flat_map(child => change_days(child.attendance))
  helper = @helper else return starts + changes
  starts + changes + change_days(helper.attendance)
}

fn change_days(attendance: Attendance) -> List<Day> {
  claim every day: Day { result.has(day) == changes_in_stay_on(attendance, day) }

  attendance.changes_in_stay().map(change => Int(change.day))
}

// Returns the dates past the period that have to be checked.
pub fn Daycare.held_days_past(self, period: Period) -> Set<Day> {
  claim every day: Day {
    result.has(day) == (day > period.last and @must_check(period, day))
  }

  var days = List<Day>()
  froms = @starts_and_changes().filter(from => from + 6 <= period.last)
  for index, from in froms {
    invariant every day: Day {
      days.has(day) == any done in froms[..index] { @is_first_open(done, day) }
    }

    days.append(@first_open_dates(from))
  }

  Set.of(days.filter(day => day > period.last))
}

pub fn Daycare.first_open_dates(self, from: Day) -> List<Day> {
  claim every day: Day { result.has(day) == @is_first_open(from, day) }

  var dates = List<Day>()
  for first in from..=from + 6 { dates.push(@next_open(first)) }
  dates
}

// No closure hides a booked start or change of hours that's up to three years ahead. The first open
// date of each weekday from then on is checked, unless it has gone by.
pub proof fn no_closure_hides(daycare: Daycare, today: EnteredDay, from: Day, day: Day) {
  require daycare.has_start_or_change_on(from) and from <= latest_start(today)
  require daycare.is_first_open(from, day) and today <= day
  claim daycare.must_check(daycare.period_from(today), day)
}

// Returns the day of someone's last change that's inside their stay and within three years.
fn last_change(attendance: Attendance, today: EnteredDay) -> Day? {
  claim if result is some(day) {
    day <= latest_start(today) and changes_in_stay_on(attendance, day)
  }

  claim every day: Day {
    if day <= latest_start(today) and changes_in_stay_on(attendance, day) {
      result is some(last) and day <= last
    }
  }

  latest = latest_start(today)
  attendance.changes.last_where(it => it.day <= latest and attendance.covers(it.day))?.day
}

pub fn latest_start(today: EnteredDay) -> Day {
  claim months_old(date_of(today), date_of(result)) == 36
  claim months_old(date_of(today), date_of(result - 1)) < 36

  months_after(today, max_planning_months)
}

// Whether a closure covers a date. Her weekly opening hours have no part in this.
pub fn Daycare.is_closed(self, day: Day) -> Bool {
  claim result == any closure in @closures { closure.first <= day and day <= closure.last }

  @closures.any(closure => closure.covers(day))
}

// Returns a day, or if that's closed, the next date of its weekday that isn't.
pub fn Daycare.next_open(self, day: Day) -> Day {
  claim result >= day and (result - day) % 7 == 0 and not @is_closed(result)
  claim every skipped in day..result {
    if (skipped - day) % 7 == 0 { @is_closed(skipped) }
  }

  var found = day
  while @closures.first_where(it => it.covers(found)) is some(closure) {
    found += ((closure.last - found) / 7 + 1) * 7
  }

  found
}

// Returns a day, or if that's closed, the latest date of its weekday that wasn't.
pub fn Daycare.last_open(self, day: Day) -> Day {
  claim result <= day and (day - result) % 7 == 0 and not @is_closed(result)
  claim every skipped in result + 1..=day {
    if (day - skipped) % 7 == 0 { @is_closed(skipped) }
  }

  var found = day
  while @closures.first_where(it => it.covers(found)) is some(closure) {
    found -= ((found - closure.first) / 7 + 1) * 7
  }

  found
}

pub fn Daycare.has_helper(self, day: Day, quarter: Int) -> Bool {
  claim result == match @helper {
    some(helper) => helper.attendance.is_present(day, quarter)
    none => false
  }

  @helper is some(helper) and helper.attendance.is_present(day, quarter)
}

// This is the plain count that the claims are written in. The page reads a Forecast, which is
// quicker, and is proved to agree with this.
pub fn Daycare.headcount(self, day: Day, quarter: Int) -> Headcount {
  // Nobody comes on a closed date, so no license can be broken on one.
  claim if @is_closed(day) {
    result.children == 0 and result.infants == 0 and not result.has_helper
  }

  claim if @is_closed(day) { @license.allows(result) }

  if @is_closed(day) { return nobody }
  Headcount {
    children: @booked.count(child => child.attendance.is_present(day, quarter)),
    infants: @booked.count(
      child => child.attendance.is_present(day, quarter) and @license.is_infant(child, day)
    ),
    has_helper: @has_helper(day, quarter),
  }
}
