import ./samples { all_day, ava, between, child, small_daycare, spring }

test "the first breach is found, however far ahead it is" {
  leo = child("Leo", "2026-06-01", between([:wednesday], 1645, 1800), from: "2027-06-25")
  expect first_breach(Forecast(small_daycare([ava]), spring)) is none
  breach = first_breach(Forecast(small_daycare([ava, leo]), spring))
  expect breach?.day == spring.last and breach?.hours == between([:wednesday], 1645, 1700)
}

test "only infants are involved when just the infant limit is broken" {
  license = small_daycare([]).license
  breach = Breach { day: spring.first, hours: all_day, of_infants: true, of_children: false }
  owen = child("Owen", "2023-01-01", all_day)
  expect breach.involves(ava, license) and not breach.involves(owen, license)
  expect Breach { ..breach, of_children: true }.involves(owen, license)
}
