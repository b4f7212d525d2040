import ./hours { Hours }
import ./samples {
  all_day, changing, child, closed, day, helper_changing, helper_for, small_daycare, spring,
}

test "only a booked child who starts within three years stretches the period" {
  for (from, last) in [("2030-03-01", "2030-03-07"), ("2030-03-02", "2028-02-29")] {
    theo = child("Theo", "2028-01-01", all_day, from: from)
    expect planning_period(small_daycare([theo]), spring.first).last == day(last)
    expect planning_period(small_daycare([], waiting: [theo]), spring.first).last
      == day("2028-02-29")
  }
}

test "only a change that's inside its stay and within three years stretches the period" {
  for (from, until, last) in [
    ("2030-03-01", "2030-03-01", "2030-03-07"),
    ("2030-03-01", "2030-02-28", "2028-02-29"),
    ("2030-03-02", "2031-01-01", "2028-02-29"),
  ] {
    leo = changing(child("Leo", "2026-06-01", all_day, until: until), from, Hours {})
    rosa = helper_changing(helper_for(all_day, until: until), from, Hours {})
    expect planning_period(small_daycare([leo]), spring.first).last == day(last)
    expect planning_period(small_daycare([], rosa), spring.first).last == day(last)
  }
}

// The period ends on Wednesday, June 30.
test "a booked start has its whole dates checked past the period, and a family's start has none" {
  theo = child("Theo", "2023-01-01", all_day, from: "2027-06-24")
  booked = closed(small_daycare([theo]), "2027-06-28", "2027-06-29")
  waiting = closed(small_daycare([], waiting: [theo]), "2027-06-28", "2027-06-29")
  pushed_past: List<Day> = [day("2027-07-05"), day("2027-07-06")]
  expect whole_dates_past(booked, spring) == Set.of(pushed_past)
  expect whole_dates_past(waiting, spring).is_empty()
  expect first_week_past(waiting, day("2027-06-24"), spring) == pushed_past
}
