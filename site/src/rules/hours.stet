// Someone's hours in a week, which are a set of quarter hours.
import json { Json }
import ./calendar { Weekday }

pub const quarters_per_day = 96

// A time of day, in quarter hours since midnight. A quarter hour goes by the time that it begins.
pub type Time = Int where 0 <= it <= quarters_per_day

// Whoever leaves at noon is never there at the same time as someone who arrives at noon.
pub data Visit is Json { weekday: Weekday, from: Time, to: Time } where from < to

pub fn Visit.size(self) -> Int { @to - @from }

pub fn Visit.has(self, weekday: Weekday, quarter: Int) -> Bool {
  @weekday == weekday and @from <= quarter < @to
}

// Whether this is earlier in the week than another visit, and doesn't touch it.
pub fn Visit.is_before(self, other: Visit) -> Bool {
  if @weekday == other.weekday { @to < other.from } else { Int(@weekday) < Int(other.weekday) }
}

pub data Hours is Json { visits: List<Visit> = [] }

// Returns the quarter hours that pass a test, as visits that are in order and don't touch.
pub fn Hours.matching(is_included: fn(Weekday, Int) -> Bool) -> Hours {
  var visits = List<Visit>()
  for weekday in Weekday.all {
    var from = 0
    for quarter in 0..=quarters_per_day {
      if quarter < quarters_per_day and is_included(weekday, quarter) { continue }
      if from < quarter { visits.push(Visit { weekday, from, to: quarter }) }
      from = quarter + 1
    }
  }

  Hours { visits }
}

// Returns the same times on each of several days.
pub fn Hours.block(weekdays: [Weekday], from: Int, to: Int) -> Hours {
  Hours.matching((weekday, quarter) => from <= quarter < to and weekdays.has(weekday))
}

pub fn Hours.has(self, weekday: Weekday, quarter: Int) -> Bool {
  // The whole quarter hour lies between a drop-off and its pick-up.
  claim result == any visit in @visits {
    visit.weekday == weekday and visit.from <= quarter and quarter + 1 <= visit.to
  }

  @visits.any(visit => visit.has(weekday, quarter))
}

pub fn Hours.is_empty(self) -> Bool { @visits.is_empty() }

// Counts the quarter hours in the week.
pub fn Hours.size(self) -> Int { @visits.sum(visit => visit.size()) }

pub fn Hours.visits_on(self, weekday: Weekday) -> List<Visit> {
  @visits.filter(visit => visit.weekday == weekday)
}

pub fn Hours.has_day(self, weekday: Weekday) -> Bool {
  claim result == any quarter in 0..quarters_per_day { @has(weekday, quarter) }

  prove every visit in @visits { @has(visit.weekday, visit.from) }
  @visits.any(visit => visit.weekday == weekday)
}

pub fn Hours.weekdays(self) -> List<Weekday> { Weekday.all.filter(weekday => @has_day(weekday)) }

pub fn Hours.plus(self, other: Hours) -> Hours {
  Hours.matching((weekday, quarter) => @has(weekday, quarter) or other.has(weekday, quarter))
}

pub fn Hours.minus(self, other: Hours) -> Hours {
  Hours.matching((weekday, quarter) => @has(weekday, quarter) and not other.has(weekday, quarter))
}

// Returns the same quarter hours, with visits that overlap or touch joined.
pub fn Hours.tidied(self) -> Hours { Hours.matching((weekday, quarter) => @has(weekday, quarter)) }

pub fn Hours.shared_with(self, other: Hours) -> Hours {
  Hours.matching((weekday, quarter) => @has(weekday, quarter) and other.has(weekday, quarter))
}
