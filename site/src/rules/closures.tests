import ./forecast { Forecast }
import ./license { Headcount }
import ./samples { all_day, at, closed, closure, day, helper_for, older_child, spring, two_or_four }

fn typed(first: Str, last: Str) -> Closure fails Mistake {
  Closure.typed(Date.parse(first), Date.parse(last))
}

test "a closure needs two dates from 2000 to 2099, in order" {
  expect typed("", "2027-07-05") fails Mistake.no_first_date
  expect typed("2027-07-05", "") fails Mistake.no_last_date
  expect typed("1999-12-31", "2027-07-05") fails Mistake.unlikely_year
  expect typed("2027-07-05", "2100-01-01") fails Mistake.unlikely_year
  expect typed("2027-07-05", "2027-07-04") fails Mistake.ends_before_start
  expect typed("2027-07-05", "2027-07-05") == closure("2027-07-05", "2027-07-05")
  expect typed("2000-01-01", "2099-12-31") == closure("2000-01-01", "2099-12-31")
}

test "nobody is counted from a closure's first date to its last, and no limit is broken" {
  children = ["Ana", "Ben", "Cy", "Dev", "Eli"].map(name => older_child(name, all_day))
  daycare = closed(two_or_four(children, helper_for(all_day)), "2027-03-02", "2027-03-04")
  forecast = Forecast(daycare, spring)
  crowd = Headcount { children: 5, infants: 0, has_helper: true }
  nobody = Headcount { children: 0, infants: 0, has_helper: false }
  expect List.filled_by(5, offset => forecast.headcount(spring.first + offset, at(900)))
    == [crowd, nobody, nobody, nobody, crowd]
  expect List.filled_by(5, offset => forecast.is_over(spring.first + offset))
    == [true, false, false, false, true]
}

test "a date stays closed for as long as any closure covers it" {
  (early, late) = (closure("2027-03-01", "2027-03-03"), closure("2027-03-03", "2027-03-04"))
  var daycare = two_or_four([])
  for it in [early, late, early] { add(edit daycare, it) }
  for closed_days in [4, 2, 2] {
    remove(edit daycare, early)
    expect spring.days().count(it => daycare.is_closed(it)) == closed_days
  }

  expect daycare.closures == [late] and daycare.is_closed(day("2027-03-03"))
}
