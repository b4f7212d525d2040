// What someone types about a child or the helper, and how it's checked.
import time { Date }
import ./calendar { Day, EnteredDay, date_of }
import ./checked_dates { latest_start }
import ./hours { Hours }
import ./merging { keeps_both, newer }
import ./people { Attendance, Child, Helper, HoursChanges }
import ./roster { Person }

pub type Role = booked | waiting | helper

pub data Entry {
  role: Role,
  name: Text = "",
  born: Date? = none,
  first_day: Date? = none,
  last_day: Date? = none,
  note: Text = "",
}

pub table Mistake     | message: Str {
  no_name             | "Enter a name."
  no_birth_date       | "Enter the birth date, or the due date."
  no_first_day        | "Enter the first day."
  unlikely_year       | "Check the year of each date."
  starts_before_birth | "The first day can’t be before the birth date."
  starts_too_late     | "The first day has to be within three years."
  leaves_before_start | "The last day can’t be before the first day."
  no_change_day       | "Enter the date."
  change_too_early    | "A change has to come after their first day."
  change_too_late     | "A change can’t come after their last day."
  change_day_taken    | "They already have a change on that date."
  change_gone         | "Another tab has moved or removed that change, so nothing was saved."
  waiting_since       | "Another tab has moved them to the waiting list, where a family has one set of hours."
  gone                | "Another tab has removed them, or changed their name or birth date, so nothing was saved."
  booked_since        | "Another tab has just booked them. Open them again to change more than the name or the note."
}

// Whether a person has these dates, and is on this list. The helper has no birth date.
pub spec fn Entry.has_dates_of(self, person: Person) -> Bool {
  @first_day?.day_number() == person.attendance().first_day
    and @last_day?.day_number() == person.attendance().last_day
    and match person {
      :helper(_) => @role == :helper
      :booked(child) => @role == :booked and @born?.day_number() == child.born
      :waiting(child) => @role == :waiting and @born?.day_number() == child.born
    }
}

pub fn Entry.of(person: Person) -> Entry {
  claim result.has_dates_of(person) and result.name == person.name()
  claim if person is :booked(child) | :waiting(child) { result.note == child.note }

  attendance = person.attendance()
  common = Entry {
    role: :helper,
    name: person.name(),
    first_day: date_of(attendance.first_day),
    last_day: attendance.last_day.map(day => date_of(day)),
  }

  match person {
    :helper(_) => common
    :booked(child) => Entry { ..common, role: :booked, born: date_of(child.born), note: child.note }
    :waiting(child) => Entry {
      ..common,
      role: :waiting,
      born: date_of(child.born),
      note: child.note,
    }
  }
}

// Returns this entry, with whatever another tab has changed since the form `opened`.
pub fn Entry.merged(self, opened: Entry, current: Entry) -> Entry {
  claim keeps_both(opened.role, @role, current.role, result.role)
  claim keeps_both(opened.name, @name, current.name, result.name)
  claim keeps_both(opened.note, @note, current.note, result.note)
  claim keeps_both(opened.born, @born, current.born, result.born)
  claim keeps_both(opened.first_day, @first_day, current.first_day, result.first_day)
  claim keeps_both(opened.last_day, @last_day, current.last_day, result.last_day)

  Entry {
    role: newer(opened.role, @role, current.role),
    name: newer(opened.name, @name, current.name),
    born: newer(opened.born, @born, current.born),
    first_day: newer(opened.first_day, @first_day, current.first_day),
    last_day: newer(opened.last_day, @last_day, current.last_day),
    note: newer(opened.note, @note, current.note),
  }
}

// Whether a date has been entered, and is in one of the years that the page takes.
pub spec fn is_likely(date: Date?) -> Bool { date is some(it) and 2000 <= it.year <= 2099 }

pub spec fn Entry.makes_sense(self, today: EnteredDay) -> Bool {
  first_day = @first_day else return false
  not @name.trim().is_empty()
    and is_likely(first_day)
    and first_day.day_number() <= latest_start(today)
    and (if @last_day is some(last) {
      is_likely(last) and first_day.day_number() <= last.day_number()
    })
    and (@role == :helper or is_likely(@born))
    and if @role == :booked and @born is some(born) { born.day_number() <= first_day.day_number() }
}

// Whether someone has kept their hours and every change, whatever their dates now are. A waiting
// family has just the set that would count today, or on their first day if that's later.
pub spec fn keeps_hours(person: Person, hours: Hours, changes: HoursChanges, today: Day) -> Bool {
  now = person.attendance()
  if person is :waiting(_) {
    now.changes.is_empty()
      and now.hours == Attendance { ..now, hours, changes }.hours_on(max(today, now.first_day))
  } else {
    now.hours == hours and now.changes == changes
  }
}

// `id` is only used for a child.
pub fn Entry.to_person(
  self,
  id: Int,
  hours: Hours,
  today: EnteredDay,
  changes: HoursChanges = [],
) -> Person fails Mistake {
  claim succeeds == @makes_sense(today)
  claim if succeeds { @has_dates_of(result) and result.name() == @name.trim() }
  claim if succeeds { keeps_hours(result, hours, changes, today) }

  claim if succeeds and result is :booked(child) | :waiting(child) {
    child.id == id and child.note == @note.trim()
  }

  name = @name.trim()
  if name.is_empty() { fail Mistake.no_name }
  attendance = Attendance { ..@attendance(hours, today), changes }
  if @role == :helper { return :helper(Helper { name, attendance }) }

  born = entered(@born else fail Mistake.no_birth_date)
  child = Child { id, name, born, attendance, note: @note.trim() }

  // A family that's expecting can leave the first day alone, since no offer comes before the birth.
  if @role == :waiting {
    return :waiting(Child { ..child, attendance: attendance.as_request(today) })
  }

  if attendance.first_day < born { fail Mistake.starts_before_birth }
  :booked(child)
}

fn Entry.attendance(self, hours: Hours, today: EnteredDay) -> Attendance {
  first_day = entered(@first_day else fail Mistake.no_first_day)
  if first_day > latest_start(today) { fail Mistake.starts_too_late }
  last_day = entered(@last_day else return Attendance { hours, first_day })
  if last_day < first_day { fail Mistake.leaves_before_start }
  Attendance { hours, first_day, last_day }
}

pub fn entered(date: Date) -> EnteredDay {
  claim succeeds == is_likely(date)
  claim if succeeds { result == date.day_number() }

  EnteredDay.of(date.day_number()) else fail Mistake.unlikely_year
}
