// Someone's hours in a week, which are a set of quarter hours.
import json { Json }
import ./calendar { Weekday }

pub const quarters_per_day = 96

// A time of day, in quarter hours since midnight. A quarter hour goes by the time that it begins.
pub type Time = Int where 0 <= it <= quarters_per_day

// Whoever leaves at noon is never there at the same time as someone who arrives at noon.
pub data Visit is Json { weekday: Weekday, from: Time, to: Time } where from < to

pub fn Visit.size(self) -> Int { @to - @from }

pub fn Visit.has(self, weekday: Weekday, quarter: Int) -> Bool {
  @weekday == weekday and @from <= quarter < @to
}

// Whether this is earlier in the week than another visit, and doesn't touch it.
pub fn Visit.is_before(self, other: Visit) -> Bool {
  if @weekday == other.weekday { @to < other.from } else { Int(@weekday) < Int(other.weekday) }
}

pub data Hours is Json { visits: List<Visit> = [] }

// Whether the visits are in order and don't touch, so that each has a real drop-off and pick-up.
pub spec fn is_tidy(visits: [Visit]) -> Bool {
  every later in 0..visits.size {
    every earlier in 0..later {
      (first, second) = (visits[earlier], visits[later])
      (Int(first.weekday), first.to) < (Int(second.weekday), second.from)
    }
  }
}

// Returns the quarter hours that pass a test.
pub fn Hours.matching(is_included: pure fn(Weekday, Int) -> Bool) -> Hours {
  claim is_tidy(result.visits)
  claim every weekday: Weekday {
    every quarter in 0..quarters_per_day {
      result.has(weekday, quarter) == is_included(weekday, quarter)
    }
  }

  var visits = List<Visit>()
  for index, weekday in Weekday.all {
    invariant is_tidy(visits) and every visit in visits { Int(visit.weekday) < index }
    invariant every day: Weekday {
      every quarter in 0..quarters_per_day {
        visits.any(it => it.has(day, quarter)) == (Int(day) < index and is_included(day, quarter))
      }
    }

    visits.append(visits_matching(weekday, is_included))
  }

  Hours { visits }
}

fn visits_matching(weekday: Weekday, is_included: pure fn(Weekday, Int) -> Bool) -> List<Visit> {
  claim is_tidy(result) and every visit in result { visit.weekday == weekday }
  claim every quarter in 0..quarters_per_day {
    result.any(it => it.has(weekday, quarter)) == is_included(weekday, quarter)
  }

  var visits = List<Visit>(), from = 0
  for quarter in 0..quarters_per_day {
    invariant 0 <= from <= quarter and is_tidy(visits)
    invariant every visit in visits { visit.weekday == weekday and visit.to < from }
    invariant every done in 0..quarter {
      (done >= from or visits.any(it => it.has(weekday, done))) == is_included(weekday, done)
    }

    if is_included(weekday, quarter) { continue }
    if from < quarter { visits.push(Visit { weekday, from, to: quarter }) }
    from = quarter + 1
  }

  if from < quarters_per_day { visits.push(Visit { weekday, from, to: quarters_per_day }) }
  visits
}

// Returns the same times on each of several days.
pub fn Hours.block(weekdays: [Weekday], from: Int, to: Int) -> Hours {
  Hours.matching((weekday, quarter) => from <= quarter < to and weekdays.has(weekday))
}

pub fn Hours.has(self, weekday: Weekday, quarter: Int) -> Bool {
  // The whole quarter hour lies between a drop-off and its pick-up.
  claim result == any visit in @visits {
    visit.weekday == weekday and visit.from <= quarter and quarter + 1 <= visit.to
  }

  @visits.any(visit => visit.has(weekday, quarter))
}

pub fn Hours.is_empty(self) -> Bool {
  claim result == every weekday: Weekday {
    every quarter in 0..quarters_per_day { not @has(weekday, quarter) }
  }

  prove @visits.is_empty() or @has(@visits[0].weekday, @visits[0].from)
  @visits.is_empty()
}

// Counts the quarter hours in the week.
pub fn Hours.size(self) -> Int { @visits.sum(visit => visit.size()) }

pub fn Hours.visits_on(self, weekday: Weekday) -> List<Visit> {
  @visits.filter(visit => visit.weekday == weekday)
}

pub fn Hours.has_day(self, weekday: Weekday) -> Bool {
  claim result == any quarter in 0..quarters_per_day { @has(weekday, quarter) }

  prove every visit in @visits { @has(visit.weekday, visit.from) }
  @visits.any(visit => visit.weekday == weekday)
}

pub fn Hours.weekdays(self) -> List<Weekday> { Weekday.all.filter(weekday => @has_day(weekday)) }

pub fn Hours.without_day(self, dropped: Weekday) -> Hours {
  claim every weekday: Weekday {
    every quarter in 0..quarters_per_day {
      result.has(weekday, quarter) == (weekday != dropped and @has(weekday, quarter))
    }
  }

  Hours { visits: @visits.filter(visit => visit.weekday != dropped) }
}

pub fn Hours.plus(self, other: Hours) -> Hours {
  Hours.matching((weekday, quarter) => @has(weekday, quarter) or other.has(weekday, quarter))
}

pub fn Hours.minus(self, other: Hours) -> Hours {
  Hours.matching((weekday, quarter) => @has(weekday, quarter) and not other.has(weekday, quarter))
}

// Returns the same quarter hours, with visits that overlap or touch joined.
pub fn Hours.tidied(self) -> Hours {
  claim is_tidy(result.visits) and has_same_times(result, self)

  Hours.matching((weekday, quarter) => @has(weekday, quarter))
}

pub spec fn has_same_times(first: Hours, second: Hours) -> Bool {
  every weekday: Weekday {
    every quarter in 0..quarters_per_day {
      first.has(weekday, quarter) == second.has(weekday, quarter)
    }
  }
}

pub fn Hours.shared_with(self, other: Hours) -> Hours {
  Hours.matching((weekday, quarter) => @has(weekday, quarter) and other.has(weekday, quarter))
}
