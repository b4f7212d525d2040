import ./drawn
import ./reason_model
import ./samples { all_day, ava, between, child, closed, day, small_daycare, spring, workweek }

const morning_noah = child("Noah", "2025-03-17", between(workweek, 700, 1200))

test "the obstacle is the last day without room, with its times and its limit" {
  outlook = Outlook(Forecast(small_daycare([morning_noah]), spring), ava)
  hours = between([:tuesday], 800, 1200)
  expect outlook.obstacle
    == :no_room(Breach { day: day("2027-03-16"), hours, of_infants: true, of_children: false })
}

test "a full day before the family wants to start is no obstacle" {
  forecast = Forecast(small_daycare([morning_noah]), spring)
  expect Outlook(forecast, child("Ava", "2026-10-01", all_day, from: "2027-03-17")).obstacle is none
  expect Outlook(forecast, child("Ava", "2026-10-01", all_day, from: "2027-07-01")).obstacle
    == :outside_period
}

test "a family that wants the period's last week is told of the full day after its closure" {
  finn = child("Finn", "2026-06-01", between([:monday], 800, 830))
  forecast = Forecast(closed(small_daycare([finn]), "2027-06-28", "2027-06-28"), spring)
  outlook = Outlook(forecast, child("Ava", "2026-10-01", all_day, from: "2027-06-22"))
  hours = finn.attendance.hours
  expect outlook.start is none
    and outlook.obstacle
      == :no_room(Breach { day: day("2027-07-05"), hours, of_infants: true, of_children: false })
  expect outlook.suggestions[0].child.attendance.hours == all_day.minus(hours)
}

test "a suggestion of any kind is said to be for the last days just when it is" (seed: u64) {
  set_time_limit(120s)
  scene = drawn.short_stays(seed)
  (daycare, forecast) = (scene.daycare, scene.forecast())
  for it in daycare.waiting.flat_map(child => Outlook(forecast, child).suggestions) {
    expect is_for_last_days(forecast, it)
      == reason_model.has_only_the_end(daycare, it.child, it.start)
  }
}
