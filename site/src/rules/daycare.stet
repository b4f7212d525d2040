// All that a provider enters, and who's there on a date.
import json { Json }
import extra/sortable/moves { Move }
import ./calendar { Day, Weekday }
import ./closures { Closure }
import ./hours { Hours, Time, quarters_per_day }
import ./license { Headcount, License, nobody }
import ./people { Child, Helper }

pub const max_planning_months = 36

pub type PlanningMonths = Int where 1 <= it <= max_planning_months, "Enter 1 to 36 months."

pub data OpeningHours is Json { weekdays: List<Weekday>, from: Time, to: Time }
  where from < to and not weekdays.is_empty()

pub fn OpeningHours.has(self, weekday: Weekday, quarter: Int) -> Bool {
  @weekdays.has(weekday) and @from <= quarter < @to
}

// Returns the part of someone's hours that's outside her opening days or times.
pub fn OpeningHours.outside_part(self, hours: Hours) -> Hours {
  // Arriving as she opens, or leaving as she closes, is inside.
  claim every weekday: Weekday {
    every quarter in 0..quarters_per_day {
      is_inside = @weekdays.has(weekday) and @from <= quarter and quarter + 1 <= @to
      result.has(weekday, quarter) == (hours.has(weekday, quarter) and not is_inside)
    }
  }

  Hours.matching((weekday, quarter) => hours.has(weekday, quarter) and not @has(weekday, quarter))
}

// Only this file can change the two lists, so no handler can break the claims on them.
pub type Daycare {
  pub license: License,
  pub open: OpeningHours,
  pub planning_months: PlanningMonths = 12,
  pub helper: Helper? = none,
  // These are the children who have a place, including those who start later.
  pub readonly booked: List<Child> = [],
  pub readonly waiting: List<Child> = [],
  pub is_example: Bool = false,
  pub closures: List<Closure> = [],
}
  // Every child has an id of their own, and is on just one of the two lists.
  // allow(slow-guard): a home daycare has a few dozen children at most.
  claim have_own_ids(@booked) and have_own_ids(@waiting)
  // allow(slow-guard): as above.
  claim every child in @booked {
    every other in @waiting { child.id != other.id }
  }
  claim have_no_changes(@waiting)

pub Daycare is Json

spec fn have_own_ids(children: [Child]) -> Bool {
  every later in 0..children.size {
    every earlier in 0..later { children[earlier].id != children[later].id }
  }
}

// A waiting family asks for one set of hours.
pub fn have_no_changes(children: [Child]) -> Bool {
  children.all(child => child.attendance.changes.is_empty())
}

pub fn Daycare.new(license: License, open: OpeningHours) -> Daycare { Daycare { license, open } }

// Whether two daycares differ in nothing but their people.
pub spec fn has_same_settings(before: Daycare, after: Daycare) -> Bool {
  after == Daycare { ..before, helper: after.helper, booked: after.booked, waiting: after.waiting }
}

pub spec fn without(children: [Child], id: Int) -> [Child] { children.filter(it => it.id != id) }

// Whether a child has kept their position in a list, or joined its end, with the others untouched.
pub spec fn is_put_in(before: [Child], child: Child, after: [Child]) -> Bool {
  if before.any(it => it.id == child.id) {
    after.size == before.size and every index, was in before {
      after[index] == if was.id == child.id { child } else { was }
    }
  } else {
    after == before + [child]
  }
}

// Adds a child to the booked ones, in place of whoever has their id on either list.
pub fn Daycare.put_booked(edit self, child: Child) {
  claim is_put_in(old @booked, child, @booked) and @waiting == without(old @waiting, child.id)
  claim has_same_settings(old self, self) and @helper == old @helper

  @waiting.retain(other => other.id != child.id)
  put_in(edit @booked, child)
}

pub fn Daycare.put_waiting(edit self, child: Child) {
  require child.attendance.changes.is_empty()
  claim is_put_in(old @waiting, child, @waiting) and @booked == without(old @booked, child.id)
  claim has_same_settings(old self, self) and @helper == old @helper

  @booked.retain(other => other.id != child.id)
  put_in(edit @waiting, child)
}

fn put_in(edit children: List<Child>, child: Child) {
  match children.find_where(other => other.id == child.id) {
    some(position) => children[position] = child
    none => children.push(child)
  }
}

pub fn Daycare.remove_child(edit self, id: Int) {
  claim @booked == without(old @booked, id) and @waiting == without(old @waiting, id)
  claim has_same_settings(old self, self) and @helper == old @helper

  @booked.retain(child => child.id != id)
  @waiting.retain(child => child.id != id)
}

pub fn Daycare.reorder_waiting(edit self, move: Move<Int>) {
  claim is_permutation(@waiting, old @waiting)
  claim without(@waiting, move.id) == without(old @waiting, move.id)
  claim has_same_settings(old self, self) and @helper == old @helper and @booked == old @booked

  move.apply(edit @waiting, child => child.id)
}

// Replaces both lists, and numbers the children afresh.
pub fn Daycare.set_children(edit self, booked: [Child], waiting: [Child]) {
  require have_no_changes(waiting)
  claim differ_only_in_ids(booked, @booked) and differ_only_in_ids(waiting, @waiting)
  claim has_same_settings(old self, self) and @helper == old @helper

  @booked = List.filled_by(booked.size, index => Child { ..booked[index], id: index + 1 })
  @waiting =
    List.filled_by(waiting.size, index => Child { ..waiting[index], id: booked.size + index + 1 })
}

pub spec fn differ_only_in_ids(before: [Child], after: [Child]) -> Bool {
  after.size == before.size
    and every index, child in after { child == Child { ..before[index], id: child.id } }
}

// Whether a closure covers a date. Her weekly opening hours have no part in this.
pub fn Daycare.is_closed(self, day: Day) -> Bool {
  claim result == any closure in @closures { closure.first <= day and day <= closure.last }

  @closures.any(closure => closure.covers(day))
}

// Returns a day, or if that's closed, the next date of its weekday that isn't.
pub fn Daycare.next_open(self, day: Day) -> Day {
  claim result >= day and (result - day) % 7 == 0 and not @is_closed(result)
  claim every skipped in day..result {
    if (skipped - day) % 7 == 0 { @is_closed(skipped) }
  }

  var found = day
  while @closures.first_where(it => it.covers(found)) is some(closure) {
    found += ((closure.last - found) / 7 + 1) * 7
  }

  found
}

// Returns a day, or if that's closed, the latest date of its weekday that wasn't.
pub fn Daycare.last_open(self, day: Day) -> Day {
  claim result <= day and (day - result) % 7 == 0 and not @is_closed(result)
  claim every skipped in result + 1..=day {
    if (day - skipped) % 7 == 0 { @is_closed(skipped) }
  }

  var found = day
  while @closures.first_where(it => it.covers(found)) is some(closure) {
    found -= ((found - closure.first) / 7 + 1) * 7
  }

  found
}

pub fn Daycare.has_helper(self, day: Day, quarter: Int) -> Bool {
  claim result == match @helper {
    some(helper) => helper.attendance.is_present(day, quarter)
    none => false
  }

  @helper is some(helper) and helper.attendance.is_present(day, quarter)
}

// This is the plain count that the claims are written in. For the checked dates, a Forecast is
// quicker, and is proved to agree with this.
pub fn Daycare.headcount(self, day: Day, quarter: Int) -> Headcount {
  // Nobody comes on a closed date, so no license can be broken on one.
  claim if @is_closed(day) {
    result.children == 0 and result.infants == 0 and not result.has_helper
  }

  claim if @is_closed(day) { @license.allows(result) }

  if @is_closed(day) { return nobody }
  Headcount {
    children: @booked.count(child => child.attendance.is_present(day, quarter)),
    infants: @booked.count(
      child => child.attendance.is_present(day, quarter) and @license.is_infant(child, day)
    ),
    has_helper: @has_helper(day, quarter),
  }
}
