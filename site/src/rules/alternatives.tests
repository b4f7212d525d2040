import ./samples { between, child, day, small_daycare, spring, workweek }

const all_day = between(workweek, 800, 1700)

fn infant(hours: Hours) -> Child { child("Leo", "2026-06-01", hours) }

// Returns the hours and start date of each suggestion for an infant who asks for these hours.
fn suggested(booked: List<Child>, asked: Hours) -> List<(Hours, Day)> {
  forecast = Forecast(small_daycare(booked), spring)
  ava = child("Ava", "2026-10-01", asked)
  found = alternatives(forecast, ava, earliest_start(forecast, ava))
  found.map(it => (it.child.attendance.hours, it.start))
}

test "only the day that clashes is changed, and by no more than it needs" {
  early = infant(between([:tuesday], 700, 830))
  expect suggested([early], between([:monday, :tuesday], 800, 1700))[0]
    == (between([:monday], 800, 1700).plus(between([:tuesday], 830, 1700)), spring.first)
}

test "an hour is a small change, and an hour and a quarter isn't" {
  expect suggested([infant(between(workweek, 1600, 1800))], all_day)
    == [(between(workweek, 800, 1600), spring.first)]
  expect suggested([infant(between(workweek, 1545, 1800))], all_day).is_empty()
}

test "a short visit is moved, since cutting it would leave too little" {
  asked = between(workweek, 800, 900)
  expect suggested([infant(between(workweek, 700, 900))], asked)
    == [(between(workweek, 900, 930), spring.first)]
}

test "a visit isn't moved to before the daycare opens" {
  expect suggested([infant(between(workweek, 700, 1200))], between(workweek, 700, 800)).is_empty()
}

test "a larger change is listed too if it brings a sooner start" {
  late = infant(between(workweek, 1645, 1800))
  leaver = child("Max", "2026-06-01", between(workweek, 1615, 1645), until: "2027-04-30")
  expect suggested([late, leaver], all_day) == [
    (between(workweek, 800, 1645), day("2027-05-03")),
    (between(workweek, 800, 1615), spring.first),
  ]
}

test "a full day is swapped for an open one, or dropped" {
  booked = infant(between([:wednesday, :thursday], 800, 1700))
  expect suggested([booked], between([:monday, :tuesday, :wednesday], 800, 1700)) == [
    (between([:monday, :tuesday, :friday], 800, 1700), spring.first),
    (between([:monday, :tuesday], 800, 1700), spring.first),
  ]
}

test "no change is suggested unless it gains a week" {
  expect suggested([], between([:friday], 800, 1700)).is_empty()
  early = between(workweek, 700, 815)
  expect suggested([child("Noah", "2025-03-05", early)], all_day).is_empty()
  expect suggested([child("Noah", "2025-03-08", early)], all_day)
    == [(between(workweek, 815, 1700), spring.first)]
}

test "a visit isn't moved onto the child's next one" {
  early = infant(between(workweek, 700, 900))
  first_visit = between(workweek, 800, 900)
  expect suggested([early], first_visit.plus(between(workweek, 915, 1200))).is_empty()
  expect suggested([early], first_visit.plus(between(workweek, 930, 1200))).is_empty()
  next_visit = between(workweek, 945, 1200)
  expect suggested([early], first_visit.plus(next_visit))
    == [(between(workweek, 900, 930).plus(next_visit), spring.first)]
}

test "two visits aren't both moved into the one gap between them" {
  for gap_ends in [930, 1000] {
    gap = between(workweek, 900, gap_ends)
    asked = between(workweek, 800, gap_ends + 100).minus(gap)
    expect suggested([infant(between(workweek, 700, 1800).minus(gap))], asked).is_empty()
  }
}

test "a visit outside the opening hours isn't moved to another time that's closed" {
  for (weekday, from) in [(Weekday.monday, 500), (Weekday.saturday, 900)] {
    asked = between([weekday], from, from + 100)
    expect suggested([infant(asked)], asked).all(((hours, _)) => not hours.has_day(weekday))
  }
}

test "a day isn't given up if it's more than half of the hours" {
  booked = infant(between([:wednesday, :thursday, :friday], 700, 1800))
  short_days = between([:monday, :tuesday], 800, 1000)
  expect suggested([booked], short_days.plus(between([:wednesday], 800, 1200)))
    == [(short_days, spring.first)]
  expect suggested([booked], short_days.plus(between([:wednesday], 800, 1215))).is_empty()
}
