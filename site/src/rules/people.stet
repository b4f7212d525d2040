// The children and the helper, and when each of them is there.
import json { Json }
import ./calendar { Day, EnteredDay, Weekday, months_after, weekday_of }
import ./hours { Hours }

// A whole week of hours, which hold from this very day until the next change.
pub data HoursChange is Json { key day: EnteredDay, hours: Hours }

pub type HoursChanges = List<HoursChange> where are_in_order(it)

fn are_in_order(changes: [HoursChange]) -> Bool {
  claim result == every later in 0..changes.size {
    every earlier in 0..later { changes[earlier].day < changes[later].day }
  }

  for index in 1..changes.size {
    if changes[index].day <= changes[index - 1].day { return false }
  }

  true
}

// Weekly hours between two dates. The person is still there on their last day. `hours` are their
// first set. A change may lie outside the stay, if its dates have been edited since.
pub data Attendance is Json {
  hours: Hours = Hours {},
  first_day: EnteredDay,
  last_day: EnteredDay? = none,
  changes: HoursChanges = [],
}

// Whether a change on the day `changed` reaches a day, with no other change in between.
pub spec fn Attendance.reaches(self, changed: Day, day: Day) -> Bool {
  changed <= day and every other in @changes { not (changed < other.day <= day) }
}

pub fn Attendance.hours_on(self, day: Day) -> read Hours {
  // The latest change on or before the day counts, or else the first set.
  claim every change in @changes {
    if @reaches(change.day, day) { result == change.hours }
  }

  claim if (every change in @changes { day < change.day }) { result == @hours }

  position = @changes.find_last_where(change => change.day <= day) else return @hours
  @changes[position].hours
}

pub fn Attendance.changes_in_stay(self) -> List<HoursChange> {
  @changes.filter(change => @covers(change.day))
}

// Returns what someone asks for on going back to the waiting list, which takes one set of hours.
pub fn Attendance.as_request(self, today: Day) -> Attendance {
  Attendance { ..self, hours: @hours_on(max(today, @first_day)), changes: [] }
}

pub fn Attendance.covers(self, day: Day) -> Bool {
  claim result == (@first_day <= day <= (@last_day else day))

  @first_day <= day and not @has_ended_by(day)
}

pub fn Attendance.has_ended_by(self, day: Day) -> Bool {
  claim result == (day > (@last_day else day))

  @last_day is some(last) and last < day
}

pub fn Attendance.is_present(self, day: Day, quarter: Int) -> Bool {
  claim result
    == (@first_day <= day <= (@last_day else day) and any visit in @hours_on(day).visits {
      visit.weekday == weekday_of(day) and visit.from <= quarter and quarter + 1 <= visit.to
    })

  @covers(day) and @hours_on(day).has(weekday_of(day), quarter)
}

// Whether a quarter hour of the week is theirs, as things stand on a day that may be any weekday.
pub fn Attendance.holds(self, day: Day, weekday: Weekday, quarter: Int) -> Bool {
  @covers(day) and @hours_on(day).has(weekday, quarter)
}

// Whether a quarter hour of the week is theirs on any day from `first` to `last`.
pub fn Attendance.ever_holds(self, first: Day, last: Day, weekday: Weekday, quarter: Int) -> Bool {
  @holds(first, weekday, quarter) or @ever_differs(first, last, weekday, quarter)
}

pub fn Attendance.always_holds(
  self,
  first: Day,
  last: Day,
  weekday: Weekday,
  quarter: Int,
) -> Bool {
  @holds(first, weekday, quarter) and not @ever_differs(first, last, weekday, quarter)
}

// Whether they take a quarter hour up, or give it up, after `first` and by `last`. A closure may
// put those years apart, so this tries only their start, the day after their last, and their
// changes.
fn Attendance.ever_differs(self, first: Day, last: Day, weekday: Weekday, quarter: Int) -> Bool {
  @differs_on(@first_day, first, last, weekday, quarter)
    or (@last_day is some(day) and @differs_on(day + 1, first, last, weekday, quarter))
    or @changes.any(it => @differs_on(it.day, first, last, weekday, quarter))
}

fn Attendance.differs_on(
  self,
  day: Day,
  first: Day,
  last: Day,
  weekday: Weekday,
  quarter: Int,
) -> Bool {
  first < day <= last and @holds(day, weekday, quarter) != @holds(first, weekday, quarter)
}

pub data Helper is Json { name: Text, attendance: Attendance }

// For a child who's waiting, the attendance is what the family has asked for.
pub data Child is Json {
  key id: Int,
  name: Text,
  born: EnteredDay,
  attendance: Attendance,
  note: Text = "",
}

pub fn Child.turns(self, months: calendar.AgeInMonths) -> Day { months_after(@born, months) }

pub fn Child.with_hours(self, hours: Hours) -> Child {
  claim result == Child { ..self, attendance: result.attendance }
  claim result.attendance == Attendance { ..@attendance, hours }

  Child { ..self, attendance: Attendance { ..@attendance, hours } }
}
