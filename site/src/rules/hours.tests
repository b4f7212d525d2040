import ./samples { at, between, mondays, workweek }

test "a visit includes its first quarter hour, and not the one after pick-up" {
  morning = between([:monday], 800, 1200)
  expect morning.has(:monday, at(800)) and morning.has(:monday, at(1145))
  expect not morning.has(:monday, at(745)) and not morning.has(:monday, at(1200))
  expect not morning.has(:tuesday, at(900))
}

test "hours that touch are joined, and erasing the middle splits them" {
  whole = between([:monday], 800, 1200).plus(between([:monday], 1200, 1700))
  expect whole == mondays
  split = whole.minus(between(workweek, 900, 1500))
  expect split.visits.map(visit => (visit.from, visit.to)) == [(32, 36), (60, 68)]
  expect split.size() == 12
}

expect between([:sunday], 0, 2400).size() == 96

test "adding and removing change just those quarter hours" (first: Hours, second: Hours) {
  (both, rest) = (first.plus(second), first.minus(second))
  for weekday in Weekday.all {
    for quarter in 0..quarters_per_day {
      (in_first, in_second) = (first.has(weekday, quarter), second.has(weekday, quarter))
      expect both.has(weekday, quarter) == (in_first or in_second)
      expect rest.has(weekday, quarter) == (in_first and not in_second)
    }
  }
}
