// Days, weeks and ages. The rules count in whole days, so no clock or time zone can move a
// birthday.
import json { Json }
import time { Date }

// The number of days since January 1, 1970.
pub type Day = Int

// A day that someone may enter, from 2000 to 2099. Any other year is a slip of the keys.
pub type EnteredDay = Int where 10_957 <= it <= 47_481

pub type AgeInMonths = Int where 0 <= it <= 1200

pub table Weekday | short: Str | long: Str {
  monday          | "Mon"      | "Monday"
  tuesday         | "Tue"      | "Tuesday"
  wednesday       | "Wed"      | "Wednesday"
  thursday        | "Thu"      | "Thursday"
  friday          | "Fri"      | "Friday"
  saturday        | "Sat"      | "Saturday"
  sunday          | "Sun"      | "Sunday"
}

pub Weekday is Json

// Whether a day is in the years 0 to 9999, which are all that a Date can hold.
pub spec fn has_date(day: Day) -> Bool { -719_528 <= day <= 2_932_896 }

pub fn date_of(day: Day) -> Date {
  claim result.day_number() == day

  Date.from_day_number(day)
}

pub fn weekday_of(day: Day) -> Weekday {
  claim if has_date(day) { Int(result) + 1 == date_of(day).weekday() }

  // Day 0 was a Thursday.
  Weekday.all[(day.floor_mod(7) + 3) % 7]
}

pub fn monday_of(day: Day) -> Day {
  claim weekday_of(result) == :monday and result <= day < result + 7

  day - Int(weekday_of(day))
}

// Returns the first date of a weekday, from a day on.
pub fn next_date_of(weekday: Weekday, from: Day) -> Day {
  claim weekday_of(result) == weekday and from <= result < from + 7

  from + (Int(weekday) - Int(weekday_of(from))).floor_mod(7)
}

// An age in whole months, as a parent would count it on a calendar. It's negative before the birth.
pub spec fn months_old(born: Date, today: Date) -> Int {
  months_apart = (today.year - born.year) * 12 + today.month - born.month
  if today.day < born.day { months_apart - 1 } else { months_apart }
}

// Returns the first day on which that many whole months have passed. If that month is too short to
// have the date, it's the first of the next month, so that nobody is counted as older too soon.
pub fn months_after(day: EnteredDay, months: AgeInMonths) -> Day {
  spec from = date_of(day)
  spec to = date_of(result)
  spec months_apart = (to.year - from.year) * 12 + to.month - from.month
  spec due_month = from.year * 12 + from.month - 1 + months
  claim if from.day <= time.days_in_month(due_month / 12, due_month % 12 + 1) {
    months_apart == months and to.day == from.day
  } else {
    months_apart == months + 1 and to.day == 1
  }

  start = date_of(day)
  due = start.plus_months(months) else panic("an entered day is far from the year 9999")
  if due.day == start.day { return due.day_number() }

  // December is never too short, so the next month is in the same year.
  Date { year: due.year, month: due.month + 1, day: 1 }.day_number()
}

// Every day before that one is under the age, and no day from it on is.
pub proof fn age_changes_on_the_day(born: EnteredDay, months: AgeInMonths, day: Day) {
  require has_date(day)
  claim (day < months_after(born, months)) == (months_old(date_of(born), date_of(day)) < months)
}

// The days that are planned for, including both ends.
pub data Period { first: Day, last: Day } where first <= last

pub fn Period.size(self) -> Int { @last - @first + 1 }

pub fn Period.has(self, day: Day) -> Bool { @first <= day <= @last }

// Returns the Monday of each week that has a day in the period.
pub fn Period.mondays(self) -> List<Day> {
  first = monday_of(@first)
  List.filled_by((@last - first) / 7 + 1, week => first + week * 7)
}

pub fn Period.days(self) -> List<Day> {
  claim every day: Day { result.has(day) == @has(day) }
  claim result.size == @size() and every offset, day in result { day == @first + offset }

  List.filled_by(@size(), offset => @first + offset)
}
