import ./breaches { first_breach }
import ./drawn
import ./model
import ./outlook { Outlook }
import ./samples {
  all_day, ava, between, child, closed, day, helper_for, mondays, noah, small_daycare, spring,
}

test "a place can't be booked early, twice, or for two families" {
  zoe = child("Zoe", "2026-11-01", all_day)
  var daycare = small_daycare([noah], waiting: [ava, zoe])
  expect not book(edit daycare, ava, all_day, day("2027-03-16"), spring)
  expect book(edit daycare, ava, all_day, day("2027-03-17"), spring)
  expect not book(edit daycare, ava, all_day, day("2027-03-17"), spring)
  expect not book(edit daycare, zoe, all_day, day("2027-03-17"), spring)
  expect daycare.booked.map(it => it.name) == ["Noah", "Ava"] and daycare.waiting == [zoe]
}

test "a booking leaves the other families in their order, and the settings as they were" {
  (zoe, sam) = (child("Zoe", "2026-11-01", all_day), child("Sam", "2023-01-01", all_day))
  var daycare = small_daycare([], waiting: [zoe, ava, sam, noah])
  daycare.planning_months = 3
  expect accept(edit daycare, ava, all_day, spring.first, spring.first, Hours {})
  placed = child("Ava", "2026-10-01", all_day, from: "2027-03-01")
  var expected = small_daycare([placed], waiting: [zoe, sam, noah])
  expected.planning_months = 3
  expect daycare == expected
}

test "neither a start nor a move up is booked on a closed date" {
  var daycare = closed(small_daycare([], waiting: [ava]), "2027-03-09", "2027-03-09")
  (tuesdays, closed_day) = (between([:tuesday], 800, 1700), day("2027-03-09"))
  expect not book(edit daycare, ava, all_day, closed_day, spring)
  expect not book(edit daycare, ava, tuesdays, closed_day - 7, spring, moves_up: closed_day)
  expect book(edit daycare, ava, tuesdays, closed_day - 7, spring, moves_up: closed_day + 1)
}

// The helper leaves as the period ends. Ava's start is then a booked one, so it has July 5 checked.
test "a booking can bring to light a limit that others break past the period" {
  booked = ["Ben", "Cy", "Dev"].map(it => child(it, "2023-01-01", mondays))
  asking = child("Ava", "2023-01-01", between([:tuesday], 800, 1700), from: "2027-06-22")
  helped = small_daycare(booked, helper_for(all_day, until: "2027-06-30"), [asking])
  var daycare = closed(helped, "2027-06-28", "2027-06-28")
  expect first_breach(Forecast(daycare, spring)) is none
  expect book(edit daycare, asking, asking.attendance.hours, day("2027-06-22"), spring)
  expect first_breach(Forecast(daycare, spring))?.day == day("2027-07-05")
}

fn model_setbacks(before: Daycare, after: Daycare, today: Day) -> List<Setback> {
  after.waiting.filter_map(other => {
    was = try model.first_start(before, other, today)
    becomes = model.first_start(after, other, today)
    if becomes == was { none } else { some(Setback { name: other.name, was, becomes }) }
  })
}

test "before a booking, just the families whose date it moves are named" (seed: u64) {
  set_time_limit(120s)
  scene = drawn.scene(seed)
  (before, today, forecast) = (scene.daycare, scene.today, scene.forecast())
  for asking in before.waiting {
    start = earliest_start(forecast, asking) else continue
    var after = copy before
    hours = asking.attendance.hours
    expect accept(edit after, asking, hours, start, today, warned_of: hours)
    expect setbacks(forecast, asking, hours, start) == model_setbacks(before, after, today)
  }
}

test "moving up books one change, breaks no limit, and names just those whom it pushes back" (
  seed: u64,
) {
  set_time_limit(120s)
  scene = drawn.scene(seed)
  (before, today, forecast) = (scene.daycare, scene.today, scene.forecast())
  for asking in before.waiting {
    outlook = Outlook(forecast, asking)
    moves_up = outlook.start else continue
    for suggestion in outlook.suggestions {
      (asked, hours, start) =
        (asking.attendance.hours, suggestion.child.attendance.hours, suggestion.start)
      var after = copy before
      expect accept(edit after, asking, hours, start, today, hours.plus(asked), moves_up: moves_up)
      expect after.booked.last()?.attendance == Attendance {
        hours,
        first_day: start,
        last_day: asking.attendance.last_day,
        changes: [HoursChange { day: moves_up, hours: asked }],
      }

      expect model.breaks_no_limit(before, after, today)
      expect setbacks(forecast, asking, hours, start, moves_up: moves_up)
        == model_setbacks(before, after, today)
    }
  }
}
