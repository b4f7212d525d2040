import ./booking { book }
import ./checked_dates { planning_period }
import ./hours { Hours }
import ./samples {
  all_day, ava, between, child, closed, day, helper_changing, helper_for, mondays, noah,
  small_daycare, spring, workweek,
}

fn start_of(daycare: Daycare, waiting: Child) -> Day? {
  earliest_start(Forecast(daycare, spring), waiting)
}

test "a birthday opens an infant's place on that very day" {
  expect start_of(small_daycare([noah]), ava) == day("2027-03-17")
}

test "a place opens on the next day of care after someone's last" {
  leaver = child("Leo", "2026-06-01", all_day, until: "2027-04-02")
  expect start_of(small_daycare([leaver]), ava) == day("2027-04-05")
}

test "room that's booked for later isn't offered, unless the child has left or grown by then" {
  daycare = small_daycare([child("Theo", "2027-01-01", all_day, from: "2027-06-01")])
  expect start_of(daycare, ava) is none
  expect start_of(daycare, child("Ava", "2026-10-01", all_day, until: "2027-05-31")) == spring.first
  expect start_of(daycare, child("Ava", "2025-06-01", all_day)) == spring.first
  expect start_of(daycare, child("Ava", "2025-06-02", all_day)) == day("2027-06-02")
}

test "the helper makes room only if she's there for all of the child's hours" {
  expect start_of(small_daycare([noah], helper_for(all_day)), ava) == spring.first
  leaves_early = helper_for(between(workweek, 800, 1645))
  expect start_of(small_daycare([noah], leaves_early), ava) == day("2027-03-17")
}

test "nobody starts before they ask to, before they're born, or with no hours" {
  empty = small_daycare([])
  expect start_of(empty, child("Ava", "2026-10-01", all_day, from: "2027-04-03"))
    == day("2027-04-05")
  expect start_of(empty, child("Ava", "2027-05-05", all_day)) == day("2027-05-05")
  expect start_of(empty, child("Ava", "2026-10-01", Hours {})) is none
}

test "a weekday that's always full isn't missed because the period ends before it" {
  fridays = child("Finn", "2026-06-01", between([:friday], 800, 1700))
  expect start_of(small_daycare([fridays]), ava) is none
}

test "nothing is offered until the booked children are within the limits" {
  daycare =
    small_daycare([child("Noah", "2025-03-17", mondays), child("Leo", "2026-06-01", mondays)])
  expect start_of(daycare, child("Ava", "2023-01-01", between([:friday], 800, 1700)))
    == day("2027-03-19")
}

test "the period is stretched to hold a place that's booked for after its end" {
  expect planning_period(small_daycare([]), spring.first).last == day("2028-02-29")
  daycare = small_daycare([child("Theo", "2028-01-01", all_day, from: "2028-04-03")])
  period = planning_period(daycare, spring.first)
  expect period.last == day("2028-04-09")
  expect earliest_start(Forecast(daycare, period), ava) is none
}

test "a full day just after the period turns nobody away" {
  var daycare = small_daycare([noah], helper_for(all_day, until: "2027-03-31"))
  daycare.license.infant_months = 36
  for (months, start) in [(1, some(spring.first)), (2, none)] {
    daycare.planning_months = months
    expect earliest_start(Forecast(daycare, planning_period(daycare, spring.first)), ava) == start
  }
}

test "a closed date is in nobody's way, even if she may have no infants alone" {
  rosa = helper_changing(
    helper_changing(helper_for(all_day), "2027-04-05", Hours {}),
    "2027-04-12",
    all_day,
  )
  var daycare = small_daycare([], rosa)
  daycare.license.alone.infants = 0
  expect start_of(daycare, ava) == day("2027-04-12")
  expect start_of(closed(daycare, "2027-04-05", "2027-04-09"), ava) == spring.first
}

// The period's last Monday is June 28.
test "a weekday that's always full isn't missed because it's closed at the end of the period" {
  full = small_daycare([child("Finn", "2026-06-01", mondays)], waiting: [ava])
  var daycare = closed(full, "2027-06-28", "2027-06-28")
  expect start_of(daycare, ava) is none
  expect not book(edit daycare, ava, all_day, day("2027-06-22"), spring)
  expect not book(
    edit daycare,
    ava,
    all_day.minus(mondays),
    day("2027-03-02"),
    spring,
    moves_up: day("2027-06-22"),
  )
  expect start_of(daycare, child("Ava", "2026-10-01", all_day, until: "2027-07-02"))
    == day("2027-06-22")
  daycare.put_booked(child("Finn", "2026-06-01", mondays, until: "2027-06-28"))
  expect start_of(daycare, ava) == day("2027-06-22")
}

test "a closure that outlasts the period turns away nobody for whom there's room" {
  expect start_of(closed(small_daycare([]), "2027-03-02", "2099-12-31"), ava) == spring.first
}

test "a closure hides no start within three years, however long it is, and a later one isn't held" {
  for (from, start) in [("2030-03-01", none), ("2030-03-02", some(spring.first))] {
    theo = child("Theo", "2030-01-01", all_day, from: from)
    var daycare = closed(small_daycare([theo]), "2030-03-01", "2099-12-31")
    daycare.put_booked(child("Mia", "2023-01-01", all_day))
    expect earliest_start(Forecast(daycare, planning_period(daycare, spring.first)), ava) == start
  }
}
