// What someone types about a child or the helper, and how it's checked.
import time { Date }
import ./calendar { EnteredDay, date_of }
import ./daycare { latest_start }
import ./hours { Hours }
import ./people { Attendance, Child, Helper }
import ./roster { Person }

pub type Role = booked | waiting | helper

pub data Entry {
  role: Role,
  name: Text = "",
  born: Date? = none,
  first_day: Date? = none,
  last_day: Date? = none,
  note: Text = "",
}

pub table Mistake     | message: Str {
  no_name             | "Enter a name."
  no_birth_date       | "Enter the birth date, or the due date."
  no_first_day        | "Enter the first day."
  unlikely_year       | "Check the year of each date."
  starts_before_birth | "The first day can’t be before the birth date."
  starts_too_late     | "The first day has to be within three years."
  leaves_before_start | "The last day can’t be before the first day."
}

pub fn Entry.of(person: Person) -> Entry {
  attendance = person.attendance()
  common = Entry {
    role: :helper,
    name: person.name(),
    first_day: date_of(attendance.first_day),
    last_day: attendance.last_day.map(day => date_of(day)),
  }

  match person {
    :helper(_) => common
    :booked(child) => Entry { ..common, role: :booked, born: date_of(child.born), note: child.note }
    :waiting(child) => Entry {
      ..common,
      role: :waiting,
      born: date_of(child.born),
      note: child.note,
    }
  }
}

// `id` is only used for a child.
pub fn Entry.to_person(self, id: Int, hours: Hours, today: EnteredDay) -> Person fails Mistake {
  name = @name.trim()
  if name.is_empty() { fail Mistake.no_name }
  attendance = @attendance(hours, today)
  if @role == :helper { return :helper(Helper { name, attendance }) }

  born = entered(@born else fail Mistake.no_birth_date)
  child = Child { id, name, born, attendance, note: @note.trim() }

  // A family that's expecting can leave the first day alone, since no offer comes before the birth.
  if @role == :waiting { return :waiting(child) }
  if attendance.first_day < born { fail Mistake.starts_before_birth }
  :booked(child)
}

fn Entry.attendance(self, hours: Hours, today: EnteredDay) -> Attendance {
  first_day = entered(@first_day else fail Mistake.no_first_day)
  if first_day > latest_start(today) { fail Mistake.starts_too_late }
  last_day = entered(@last_day else return Attendance { hours, first_day })
  if last_day < first_day { fail Mistake.leaves_before_start }
  Attendance { hours, first_day, last_day }
}

fn entered(date: Date) -> EnteredDay {
  EnteredDay.of(date.day_number()) else fail Mistake.unlikely_year
}
