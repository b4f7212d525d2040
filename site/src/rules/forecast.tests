import ./hours { Hours }
import ./people { Child }
import ./samples {
  all_day, at, between, changing, child, day, helper_changing, helper_for, noah, small_daycare,
  spring, workweek,
}

test "a child stops being an infant on the birthday itself, in the middle of a week" {
  forecast = Forecast(small_daycare([noah]), spring)
  expect forecast.headcount(day("2027-03-16"), at(900)).infants == 1
  expect forecast.headcount(day("2027-03-17"), at(900)).infants == 0
  expect forecast.headcount(day("2027-03-17"), at(900)).children == 1
}

test "a child counts on both the first day and the last" {
  mia = child("Mia", "2023-01-01", all_day, from: "2027-03-09", until: "2027-03-11")
  forecast = Forecast(small_daycare([mia]), spring)
  counts =
    List.filled_by(5, offset => forecast.headcount(day("2027-03-08") + offset, at(900)).children)
  expect counts == [0, 1, 1, 1, 0]
}

const twins: List<Child> = [
  child("Ann", "2026-06-01", all_day),
  child("Bea", "2026-06-01", all_day),
]

test "one quarter hour without the helper breaks the limit" {
  hours = all_day.minus(between([:tuesday], 1645, 1700))
  forecast = Forecast(small_daycare(twins, helper_for(hours)), spring)
  expect not forecast.is_over(day("2027-03-01"))
  expect forecast.is_over(day("2027-03-02"))
}

test "the helper doesn't count before she starts or after she leaves" {
  helper = helper_for(all_day, from: "2027-03-02", until: "2027-03-04")
  forecast = Forecast(small_daycare(twins, helper), spring)
  expect List.filled_by(5, offset => forecast.is_over(spring.first + offset))
    == [true, false, false, false, true]
}

test "a change of hours counts from its own day until the next, and only inside the stay" {
  var mia = child("Mia", "2023-01-01", Hours {}, from: "2027-03-02", until: "2027-03-09")
  mia = changing(mia, "2027-03-01", all_day)
  mia = changing(mia, "2027-03-03", between(workweek, 1500, 1700))
  mia = changing(mia, "2027-03-05", all_day)
  mia = changing(mia, "2027-03-11", all_day)
  forecast = Forecast(small_daycare([mia]), spring)
  expect List.filled_by(11, offset => forecast.headcount(spring.first + offset, at(900)).children)
    == [0, 1, 0, 0, 1, 0, 0, 1, 1, 0, 0]
}

test "the helper doesn't count on her days off" {
  away = helper_changing(helper_for(all_day), "2027-03-02", Hours {})
  forecast = Forecast(small_daycare(twins, helper_changing(away, "2027-03-04", all_day)), spring)
  expect List.filled_by(5, offset => forecast.is_over(spring.first + offset))
    == [false, true, true, false, false]
}
