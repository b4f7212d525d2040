// The children and the helper, and when each of them is there.
import json { Json }
import ./calendar { Day, EnteredDay, months_after, weekday_of }
import ./hours { Hours }

// Weekly hours between two dates. The person is still there on their last day.
pub data Attendance is Json {
  hours: Hours = Hours {},
  first_day: EnteredDay,
  last_day: EnteredDay? = none,
}

pub fn Attendance.covers(self, day: Day) -> Bool {
  claim result == (@first_day <= day <= (@last_day else day))

  @first_day <= day and not @has_ended_by(day)
}

pub fn Attendance.has_ended_by(self, day: Day) -> Bool {
  claim result == (day > (@last_day else day))

  @last_day is some(last) and last < day
}

pub fn Attendance.is_present(self, day: Day, quarter: Int) -> Bool {
  claim result
    == (@first_day <= day <= (@last_day else day) and any visit in @hours.visits {
      visit.weekday == weekday_of(day) and visit.from <= quarter and quarter + 1 <= visit.to
    })

  @covers(day) and @hours.has(weekday_of(day), quarter)
}

pub data Helper is Json { name: Text, attendance: Attendance }

// For a child who's waiting, the attendance is what the family has asked for.
pub data Child is Json {
  key id: Int,
  name: Text,
  born: EnteredDay,
  attendance: Attendance,
  note: Text = "",
}

pub fn Child.turns(self, months: calendar.AgeInMonths) -> Day { months_after(@born, months) }

pub fn Child.with_hours(self, hours: Hours) -> Child {
  claim result == Child { ..self, attendance: result.attendance }
  claim result.attendance == Attendance { ..@attendance, hours }

  Child { ..self, attendance: Attendance { ..@attendance, hours } }
}
