// The hours that each milestone opens, for "When places open".
import ./calendar { Day, Weekday, next_date_of, weekday_of }
import ./daycare { Daycare }
import ./easing { DatePair, bears_on, eases, would_have_child, would_have_helper }
import ./forecast { Forecast }
import ./hours { Hours }
import ./license { Headcount }
import ./milestones { Milestone }
import ./people { Attendance }

// Hours that have room for one more child, and wouldn't without a milestone and any that follow it
// that week. `narrows_on` is the first day of the period on which some of that room is gone again.
pub data Opening { for_infant: Bool, hours: Hours, narrows_on: Day? }

// A booked child, and whether they were an infant on the eve of a milestone.
data ChildOnEve { attendance: Attendance, was_infant: Bool }

pub fn openings_of(milestone: Milestone, forecast: Forecast) -> List<Opening> {
  (from, daycare) = (milestone.takes_effect(), forecast.daycare)
  children = daycare.booked.map(child => ChildOnEve {
    attendance: child.attendance,
    was_infant: daycare.license.is_infant(child, from - 1),
  })

  pairs = Weekday.all.map(weekday => dates_around(daycare, from, weekday))
  var found = List<Opening>()
  for for_infant in [true, false] {
    hours = Hours.matching((weekday, quarter) => {
      dates = pairs[Int(weekday)]
      if not bears_on(milestone, dates, quarter) { return false }

      // The week may run past the end of the forecast.
      if not daycare.license.has_room(daycare.headcount(dates.after, quarter), for_infant) {
        return false
      }

      if had_room_when_last_open(forecast, from, dates, quarter, for_infant) { return false }
      count = count_with_no_room_made(daycare, children, from - 1, dates, quarter)
      eases(milestone.kind, daycare.license, count, for_infant)
    })

    if hours.is_empty() { continue }
    narrows_on = first_day_without_room(forecast, hours, from, for_infant)
    found.push(Opening { for_infant, hours, narrows_on })
  }

  found
}

fn dates_around(daycare: Daycare, from: Day, weekday: Weekday) -> DatePair {
  day = next_date_of(weekday, from)
  DatePair { before: daycare.last_open(day - 7), after: daycare.next_open(day) }
}

// An opening goes by how things stood on the milestone's eve. After a closure, that may be a state
// in which nobody ever came, such as the helper's week off. So there, hours that had room when she
// was last open aren't said to have been full.
fn had_room_when_last_open(
  forecast: Forecast,
  from: Day,
  dates: DatePair,
  quarter: Int,
  for_infant: Bool,
) -> Bool {
  // A closure covers either this weekday in the week before the milestone, or its eve.
  follows_closure = dates.before < from - 7 or forecast.daycare.is_closed(from - 1)

  // A date that has gone by has no count. README.md lists the result among the known faults.
  follows_closure
    and forecast.period.has(dates.before)
    and forecast.has_room(dates.before, quarter, for_infant)
}

// Returns what the count would be on the later date, had nothing at all made room after `eve`.
// Twins' birthdays have to be undone together, or each would seem to make no difference.
//
// A reason asks something else, which is whether the milestones so far are enough for one family.
// So `count_without` in causes.stet undoes only the milestones that it's given.
fn count_with_no_room_made(
  daycare: Daycare,
  children: [ChildOnEve],
  eve: Day,
  dates: DatePair,
  quarter: Int,
) -> Headcount {
  has_helper =
    daycare.helper is some(helper) and would_have_helper(helper.attendance, eve, dates, quarter)
  var count = Headcount { children: 0, infants: 0, has_helper }
  for child in children {
    if would_have_child(child.attendance, eve, dates, quarter) {
      count = count.plus_one(child.was_infant)
    }
  }

  count
}

fn first_day_without_room(forecast: Forecast, hours: Hours, from: Day, for_infant: Bool) -> Day? {
  for day in from..=forecast.period.last {
    if forecast.is_closed(day) { continue }
    for visit in hours.visits_on(weekday_of(day)) {
      for quarter in visit.from..visit.to {
        if not forecast.has_room(day, quarter, for_infant) { return day }
      }
    }
  }

  none
}
