import ./samples { day }

expect weekday_of(day("2027-03-01")) == :monday
expect weekday_of(day("2027-03-07")) == :sunday
expect monday_of(day("2027-03-07")) == day("2027-03-01")

test "months are counted to the same date, or past a month that lacks it" {
  expect months_after(day("2025-03-14"), 24) == day("2027-03-14")
  expect months_after(day("2024-02-29"), 24) == day("2026-03-01")
  expect months_after(day("2024-02-29"), 48) == day("2028-02-29")
  expect months_after(day("2025-08-31"), 18) == day("2027-03-01")
}

test "an age is reached on the day that the standard library says" (born: EnteredDay, months: u8) {
  birthday = months_after(born, Int(months) + 1)
  expect date_of(born).months_until(date_of(birthday)) == Int(months) + 1
  expect date_of(born).months_until(date_of(birthday - 1)) == months
}

test "a period's weeks include the ones that it only partly covers" {
  period = Period { first: day("2027-03-03"), last: day("2027-03-15") }
  expect period.mondays() == [day("2027-03-01"), day("2027-03-08"), day("2027-03-15")]
}
