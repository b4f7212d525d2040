import ./samples { all_day, day, noah, small_daycare, spring }

test "a milestone eases a full day only if it comes within a week of it" {
  forecast = Forecast(small_daycare([noah]), spring)
  dates = DatePair { before: day("2027-03-16"), after: day("2027-03-23") }
  eased = ["2027-03-16", "2027-03-17", "2027-03-23", "2027-03-24"].map(text => {
    birthday = Milestone {
      day: day(text),
      kind: :outgrows_infancy,
      name: "Noah",
      attendance: noah.attendance,
    }

    relieves(birthday, forecast, dates, all_day, true)
  })

  expect eased == [false, true, true, false]
}
