// Short ways for tests to write dates, hours and children, and the ones that most tests use.
import time { Date }
import ./calendar { EnteredDay, Period, Weekday }
import ./closures { Closure }
import ./daycare { Daycare, OpeningHours }
import ./hours { Hours }
import ./license { License, Limits }
import ./people { Attendance, Child, Helper, HoursChange }

pub const workweek: List<Weekday> = [:monday, :tuesday, :wednesday, :thursday, :friday]

pub fn day(text: Str) -> EnteredDay { (Date.parse(text) else panic("not a date")).day_number() }

// Times are written as on a 24-hour clock, so 1630 is half past four.
pub fn at(clock: Int) -> Int { clock / 100 * 4 + clock % 100 / 15 }

pub fn between(weekdays: [Weekday], from: Int, to: Int) -> Hours {
  Hours.block(weekdays, at(from), at(to))
}

pub const all_day = between(workweek, 800, 1700)
pub const mornings = between(workweek, 800, 1200)
pub const mondays = between([:monday], 800, 1700)

pub const spring = Period { first: day("2027-03-01"), last: day("2027-06-30") }

pub fn child(
  name: Str,
  born: Str,
  hours: Hours,
  from: Str = "2027-01-04",
  until: Str? = none,
) -> Child {
  attendance = Attendance { hours, first_day: day(from), last_day: until.map(text => day(text)) }
  Child { id: name[0], name, born: day(born), attendance }
}

pub fn helper_for(hours: Hours, from: Str = "2027-01-04", until: Str? = none) -> Helper {
  attendance = Attendance { hours, first_day: day(from), last_day: until.map(text => day(text)) }
  Helper { name: "Rosa", attendance }
}

// Noah stops being an infant on Wednesday, March 17, 2027. Ava and Leo are infants all that year.
pub const noah = child("Noah", "2025-03-17", all_day)
pub const ava = child("Ava", "2026-10-01", all_day)
pub const leo = child("Leo", "2026-06-01", all_day)

// Changes have to be given in order.
pub fn changing(take child: Child, from: Str, hours: Hours) -> Child {
  child.attendance.changes += [HoursChange { day: day(from), hours }]
  child
}

pub fn helper_changing(take helper: Helper, from: Str, hours: Hours) -> Helper {
  helper.attendance.changes += [HoursChange { day: day(from), hours }]
  helper
}

// Alone, she may have two children, one of them under two. A helper adds one to each limit.
pub fn small_daycare(
  booked: List<Child>,
  helper: Helper? = none,
  waiting: List<Child> = [],
) -> Daycare {
  license = License {
    infant_months: 24,
    alone: Limits { children: 2, infants: 1 },
    with_helper: Limits { children: 3, infants: 2 },
  }

  open = OpeningHours { weekdays: workweek, from: at(700), to: at(1800) }
  var daycare = Daycare(license, open)
  daycare.helper = helper
  for it in booked { daycare.put_booked(it) }
  for it in waiting { daycare.put_waiting(it) }
  if daycare.booked != booked or daycare.waiting != waiting { panic("two children share an id") }
  daycare
}

// The owner's cases mostly have children of four, who have come since January 2026.
pub fn older_child(name: Str, hours: Hours, until: Str? = none) -> Child {
  child(name, "2023-01-01", hours, from: "2026-01-01", until: until)
}

pub const ana = older_child("Ana", all_day)
pub const ben = older_child("Ben", all_day)
pub const cleo = older_child("Cleo", all_day)
pub const dev = older_child("Dev", all_day)
pub const eli = older_child("Eli", mondays)

// She may have two children alone, or four with a helper.
pub fn two_or_four(
  booked: List<Child>,
  helper: Helper? = none,
  waiting: List<Child> = [],
) -> Daycare {
  var daycare = small_daycare(booked, helper, waiting)
  daycare.license.with_helper.children = 4
  daycare
}

pub fn closure(first: Str, last: Str) -> Closure { Closure { first: day(first), last: day(last) } }

pub fn closed(take daycare: Daycare, first: Str, last: Str) -> Daycare {
  daycare.closures.push(closure(first, last))
  daycare
}
