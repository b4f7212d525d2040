// One person's sets of hours: the days that each covers, and how they're edited.
import time { Date }
import ./calendar { Day, EnteredDay }
import ./entry { Mistake, entered, is_likely }
import ./hours { Hours }
import ./people { Attendance, HoursChange }

// A change's hours go by its day.
pub type SetId = first | change(Day)

pub fn sets_of(attendance: Attendance) -> List<SetId> {
  [SetId.first] + attendance.changes.map(change => SetId.change(change.day))
}

// Whether a set is the one in force on a day, be that inside the stay or not.
pub spec fn is_in_force(attendance: Attendance, set: SetId, day: Day) -> Bool {
  match set {
    :first => every change in attendance.changes { day < change.day }
    :change(from) => has_change(attendance, from) and attendance.reaches(from, day)
  }
}

fn has_change(attendance: Attendance, day: Day) -> Bool {
  attendance.changes.any(change => change.day == day)
}

pub fn set_on(attendance: Attendance, day: Day) -> SetId {
  // Exactly one set is in force on each day, and its hours are the ones that count.
  claim every set: SetId { is_in_force(attendance, set, day) == (set == result) }
  claim hours_of(attendance, result) == attendance.hours_on(day)

  change = attendance.changes.last_where(it => it.day <= day) else return :first
  :change(change.day)
}

// Returns none if there's no such change.
pub fn hours_of(attendance: Attendance, set: SetId) -> Hours? {
  :change(day) = set else return attendance.hours
  attendance.changes.first_where(it => it.day == day)?.hours
}

pub data Dates { first: Day, last: Day? }

// Returns the days of the stay on which a set counts, if there are any.
pub fn dates_of(attendance: Attendance, set: SetId) -> Dates? {
  claim every day: Day {
    (result is some(dates) and dates.first <= day <= (dates.last else day))
      == (attendance.covers(day) and is_in_force(attendance, set, day))
  }

  claim if result is some(dates) { dates.first <= (dates.last else dates.first) }

  first: Day = if set is :change(day) {
    max(day, attendance.first_day)
  } else {
    attendance.first_day
  }

  if not attendance.covers(first) or set_on(attendance, first) != set { return none }
  next_day = attendance.changes.first_where(it => it.day > first)?.day
  if next_day is some(day) and attendance.covers(day) { return Dates { first, last: day - 1 } }
  Dates { first, last: attendance.last_day.map(day => Int(day)) }
}

// Whether two attendances have the same stay, and changes on the same days.
pub spec fn have_same_dates(before: Attendance, after: Attendance) -> Bool {
  after.first_day == before.first_day
    and after.last_day == before.last_day
    and after.changes.size == before.changes.size
    and every index, change in after.changes { change.day == before.changes[index].day }
}

pub fn repainted(
  attendance: Attendance,
  set: SetId,
  changed: pure fn(Hours) -> Hours,
) -> Attendance {
  // Painting alters no day before the set's own, and none from the next change on.
  claim every day: Day {
    was = attendance.hours_on(day)
    result.hours_on(day) == if is_in_force(attendance, set, day) { changed(was) } else { was }
  }

  claim have_same_dates(attendance, result)

  :change(day) = set else return Attendance { ..attendance, hours: changed(attendance.hours) }
  changes = attendance.changes.map(it => if it.day == day {
    HoursChange { ..it, hours: changed(it.hours) }
  } else {
    it
  })

  Attendance { ..attendance, changes }
}

// The dates are as they were typed.
pub type ChangeEdit = add(on: Date?) | move(from: Day, to: Date?) | remove(Day)

// Whether a change may have a date. `own_day` is the one that it has now.
spec fn is_free_date(attendance: Attendance, date: Date?, own_day: Day?) -> Bool {
  day = date?.day_number() else return false
  is_likely(date)
    and attendance.first_day < day <= (attendance.last_day else day)
    and every other in attendance.changes { other.day != day or other.day == own_day }
}

pub spec fn ChangeEdit.is_allowed(self, attendance: Attendance) -> Bool {
  match self {
    :add(date) => is_free_date(attendance, date, none)
    :move(from, date) => has_change(attendance, from) and is_free_date(attendance, date, from)
    :remove(day) => has_change(attendance, day)
  }
}

// Whether the edit has been made, with the stay, the first set and the other changes untouched.
pub spec fn ChangeEdit.is_made(self, before: Attendance, after: Attendance) -> Bool {
  after == Attendance { ..before, changes: after.changes } and every change: HoursChange {
    after.changes.has(change) == match self {
      :add(date) => before.changes.has(change)
        or (change.day == date?.day_number() and change.hours == before.hours_on(change.day))
      :move(from, date) => (before.changes.has(change) and change.day != from)
        or (change.day == date?.day_number() and change.hours == before.hours_on(from))
      :remove(day) => before.changes.has(change) and change.day != day
    }
  }
}

pub fn ChangeEdit.applied(self, attendance: Attendance) -> Attendance fails Mistake {
  claim succeeds == @is_allowed(attendance)
  claim if succeeds { @is_made(attendance, result) }

  // A new change is a copy, so it alters no day until it's painted.
  claim if succeeds and self is :add(_) {
    every day: Day { result.hours_on(day) == attendance.hours_on(day) }
  }

  // A removed change's days go back to the hours before it, and no other day is altered.
  claim if succeeds and self is :remove(from) {
    every day: Day {
      result.hours_on(day)
        == attendance.hours_on(if attendance.reaches(from, day) { from - 1 } else { day })
    }
  }

  match self {
    :add(date) => {
      day = free_day(attendance, date)
      with_change(attendance, HoursChange { day, hours: attendance.hours_on(day) })
    }
    :move(from, date) => {
      rest = without_change(attendance, from)
      with_change(rest, HoursChange { day: free_day(rest, date), hours: attendance.hours_on(from) })
    }
    :remove(day) => without_change(attendance, day)
  }
}

fn free_day(attendance: Attendance, date: Date?) -> EnteredDay fails Mistake {
  day = entered(date else fail Mistake.no_change_day)
  if day <= attendance.first_day { fail Mistake.change_too_early }
  if attendance.has_ended_by(day) { fail Mistake.change_too_late }
  if has_change(attendance, day) { fail Mistake.change_day_taken }
  day
}

fn with_change(attendance: Attendance, change: HoursChange) -> Attendance {
  var changes: List<HoursChange> = copy attendance.changes
  changes.insert(changes.find_where(it => it.day > change.day) else changes.size, change)
  Attendance { ..attendance, changes }
}

fn without_change(attendance: Attendance, day: Day) -> Attendance fails Mistake {
  position = attendance.changes.find_where(it => it.day == day) else fail Mistake.change_gone
  var changes: List<HoursChange> = copy attendance.changes
  _ = changes.remove(position)
  Attendance { ..attendance, changes }
}
