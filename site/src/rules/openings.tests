import ./calendar { Period }
import ./drawn
import ./milestones { milestones_in }
import ./model
import ./people { Child }
import ./roster
import ./samples {
  all_day, between, changing, child, closed, day, helper_changing, helper_for, mornings, noah,
  small_daycare, spring, workweek,
}

fn first_openings(booked: List<Child>) -> List<Opening> {
  forecast = Forecast(small_daycare(booked), spring)
  openings_of(milestones_in(forecast.daycare, forecast.period)[0], forecast)
}

test "a birthday opens only the hours in which there's room for another child" {
  owen = child("Owen", "2023-01-01", mornings)
  expect first_openings([noah, owen])
    == [Opening { for_infant: true, hours: between(workweek, 1200, 1700), narrows_on: none }]
  expect first_openings([noah, child("Owen", "2023-01-01", all_day)]).is_empty()
}

test "an opening says when a later booking takes it back" {
  theo = child("Theo", "2027-01-01", all_day, from: "2027-06-01")
  expect first_openings([noah, theo]).map(it => it.narrows_on) == [some(Int(day("2027-06-01")))]
}

test "an older child's leaving doesn't open a place for an infant if those are full" {
  owen = child("Owen", "2023-01-01", all_day, until: "2027-03-03")
  expect first_openings([noah, owen])
    == [Opening { for_infant: false, hours: all_day, narrows_on: none }]
}

test "a birthday or a leaving in the period's last week opens a whole week's hours" {
  opening = Opening { for_infant: true, hours: all_day, narrows_on: none }
  expect first_openings([child("Noah", "2025-06-29", all_day)]) == [opening]
  expect first_openings([child("Leo", "2026-06-01", all_day, until: "2027-06-30")]) == [opening]
}

test "a birthday that twins share opens a place" {
  (ann, bea) = (child("Ann", "2025-03-17", all_day), child("Bea", "2025-03-17", all_day))
  forecast = Forecast(small_daycare([ann, bea], helper_for(all_day)), spring)
  opening = Opening { for_infant: true, hours: all_day, narrows_on: none }
  expect milestones_in(forecast.daycare, forecast.period).map(it => openings_of(it, forecast))
    == [[opening], [opening]]
}

test "of two children who leave in one week, the first opens every day" {
  owen = child("Owen", "2023-01-01", all_day, until: "2027-03-08")
  mia = child("Mia", "2023-01-01", all_day, until: "2027-03-09")
  forecast = Forecast(small_daycare([owen, mia]), spring)
  found = milestones_in(forecast.daycare, forecast.period)
    .map(it => openings_of(it, forecast).map(opening => opening.hours))
  expect found == [[all_day, all_day], []]
}

test "a birthday isn't credited with the room that a leaving makes that week" {
  owen = child("Owen", "2023-01-01", all_day, until: "2027-03-17")
  var daycare = small_daycare([noah, owen])
  daycare.license.alone.infants = 2
  forecast = Forecast(daycare, spring)
  expect milestones_in(forecast.daycare, forecast.period)
      .map(it => (it.name, openings_of(it, forecast).size))
    == [("Noah", 0), ("Owen", 2)]
}

test "no place opens without a milestone that says so" (seed: u64) {
  set_time_limit(120s)
  for scene in [drawn.scene(seed), drawn.busy_week(seed)] { expect_every_opening_told(scene) }
}

fn expect_every_opening_told(scene: drawn.Scene) {
  (forecast, license) = (scene.forecast(), scene.daycare.license)
  told = milestones_in(forecast.daycare, forecast.period)
    .map(it => (it.takes_effect(), openings_of(it, forecast)))
  for day in scene.today + 7..=forecast.period.last {
    before = model.open_again(scene.daycare, day, step: -7)
    if model.is_closed(scene.daycare, day) or before < scene.today { continue }
    (was, now) = (model.counts_on(scene.daycare, before), model.counts_on(scene.daycare, day))
    if was == now { continue }
    that_week = told.filter(it => before < it.0 <= day).flat_map(it => it.1)
    for quarter in 0..96 {
      for for_infant in [true, false] {
        if model.has_room(license, was[quarter], for_infant) { continue }
        expect model.has_room(license, now[quarter], for_infant) == that_week.any(
          it => it.for_infant == for_infant and it.hours.has(weekday_of(day), quarter)
        )
      }
    }
  }
}

test "the hours that a milestone opens don't depend on how far ahead she plans" (seed: u64) {
  set_time_limit(120s)
  scene = drawn.scene(seed)
  (forecast, period) = (scene.forecast(), scene.period())
  longer = Forecast(scene.daycare, Period { ..period, last: period.last + 14 })
  for milestone in milestones_in(forecast.daycare, forecast.period) {
    expect openings_of(milestone, forecast).map(it => (it.for_infant, it.hours))
      == openings_of(milestone, longer).map(it => (it.for_infant, it.hours))
  }
}

test "an opening has room until the day that it says" (seed: u64) {
  set_time_limit(120s)
  scene = drawn.scene(seed)
  forecast = scene.forecast()
  for milestone in milestones_in(forecast.daycare, forecast.period) {
    for opening in openings_of(milestone, forecast) {
      newcomer = Attendance { hours: opening.hours, first_day: milestone.takes_effect() }
      first_full_day = forecast.period.days().first_where(day => {
        quarters = model.quarters_there(newcomer, day)
        if quarters.is_empty() or model.is_closed(scene.daycare, day) { return false }
        counts = model.counts_on(scene.daycare, day)
        quarters.any(
          it => not model.has_room(scene.daycare.license, counts[it], opening.for_infant)
        )
      })

      expect opening.narrows_on == first_full_day
      expect (first_full_day else Int.max_value()) >= newcomer.first_day + 7
    }
  }
}

test "an older child's leaving isn't credited with the infant's place that a birthday opens" {
  var daycare = small_daycare([noah, child("Owen", "2023-01-01", all_day, until: "2027-03-16")])
  daycare.license.alone.children = 3
  forecast = Forecast(daycare, spring)
  expect milestones_in(forecast.daycare, forecast.period)
      .map(it => (it.name, openings_of(it, forecast).size))
    == [("Owen", 0), ("Noah", 1)]
}

test "a helper who raises no limit isn't credited with the room that a leaving makes" {
  leo = child("Leo", "2026-06-01", all_day, until: "2027-03-16")
  var daycare = small_daycare(
    [leo, child("Owen", "2023-01-01", all_day)],
    helper_for(all_day, from: "2027-03-17"),
  )
  daycare.license.with_helper = daycare.license.alone
  forecast = Forecast(daycare, spring)
  expect milestones_in(forecast.daycare, forecast.period)
      .map(it => (it.name, openings_of(it, forecast).size))
    == [("Leo", 2), ("Rosa", 0)]
}

test "two days off open just those days, and a later leaving opens the week" {
  owen = child("Owen", "2023-01-01", all_day, until: "2027-03-12")
  resting = changing(changing(owen, "2027-03-09", Hours {}), "2027-03-11", all_day)
  forecast = Forecast(small_daycare([resting, child("Mia", "2023-01-01", all_day)]), spring)
  days_off = between([:tuesday, :wednesday], 800, 1700)
  expect milestones_in(forecast.daycare, forecast.period)
      .map(it => openings_of(it, forecast).map(opening => opening.hours))
    == [[days_off, days_off], [], [all_day, all_day]]
}

test "a leaving isn't said to open hours that are only full on the helper's day off" {
  rosa = helper_changing(helper_for(all_day), "2027-03-11", Hours {})
  owen = child("Owen", "2023-01-01", all_day, until: "2027-03-09")
  mia = child("Mia", "2023-01-01", all_day)
  forecast =
    Forecast(small_daycare([owen, mia], helper_changing(rosa, "2027-03-12", all_day)), spring)
  expect openings_of(milestones_in(forecast.daycare, forecast.period)[0], forecast)
      .map(it => it.hours)
    == List.filled(2, between([:thursday], 800, 1700))
}

test "each change in a stay is listed, and opens only hours that it really frees" (seed: u64) {
  set_time_limit(120s)
  for scene in [drawn.scene(seed), drawn.busy_week(seed)] {
    forecast = scene.forecast()
    listed = milestones_in(forecast.daycare, forecast.period)
      .filter(it => it.kind is :changes_hours(_) | :helper_changes_hours)
    for person in roster.everyone(scene.daycare) {
      stay = person.attendance()
      expect listed.filter(it => it.name == person.name()).map(it => it.day)
        == forecast.period.days()
          .filter(day => model.is_in_stay(stay, day) and stay.changes.any(it => it.day == day))
    }

    for change in listed {
      (stay, is_helper) = (change.attendance, change.kind == :helper_changes_hours)
      for opening in openings_of(change, forecast) {
        for day in model.first_week(scene.daycare, change.day) {
          (was, now) =
            (model.quarters_as_on(stay, change.day - 1, day), model.quarters_there(stay, day))
          for quarter in model.quarters_there(
            Attendance { hours: opening.hours, first_day: day },
            day,
          ) {
            expect was.has(quarter) != is_helper and now.has(quarter) == is_helper
          }
        }
      }
    }
  }
}

test "a helper opens only hours that she's there for, and a child only those that they've left" (
  seed: u64,
) {
  set_time_limit(120s)
  for scene in [drawn.scene(seed), drawn.busy_week(seed)] {
    forecast = scene.forecast()
    for milestone in milestones_in(forecast.daycare, forecast.period)
        .filter(it => it.kind != :outgrows_infancy) {
      is_helper = milestone.name == scene.daycare.helper?.name
      for opening in openings_of(milestone, forecast) {
        for day in model.first_week(scene.daycare, milestone.takes_effect()) {
          there = model.quarters_there(milestone.attendance, day)
          opened = model.quarters_there(Attendance { hours: opening.hours, first_day: day }, day)
          expect opened.all(quarter => there.has(quarter) == is_helper)
        }
      }
    }
  }
}

test "a closure in the week after a leaving doesn't alter the hours that it opens" {
  owen = child("Owen", "2023-01-01", all_day, until: "2027-03-05")
  daycare = small_daycare([owen, child("Mia", "2023-01-01", all_day)])
  forecast = Forecast(closed(daycare, "2027-03-08", each("2027-03-08", "2099-12-31")), spring)
  expect openings_of(milestones_in(forecast.daycare, forecast.period)[0], forecast)
      .map(it => (it.hours, it.narrows_on))
    == List.filled(2, (all_day, none))
}

test "hours that are free only while she's closed, or were full only then, aren't an opening" {
  (owen, mia) = (child("Owen", "2023-01-01", all_day), child("Mia", "2023-01-01", all_day))
  resting = changing(changing(owen, "2027-03-08", Hours {}), "2027-03-15", all_day)
  rosa = helper_changing(
    helper_changing(helper_for(all_day), "2027-03-08", Hours {}),
    "2027-03-15",
    all_day,
  )
  for daycare in [small_daycare([resting, mia]), small_daycare([owen, mia], rosa)] {
    (usual, shut) =
      (Forecast(daycare, spring), Forecast(closed(daycare, "2027-03-08", "2027-03-12"), spring))
    expect milestones_in(usual.daycare, usual.period).sum(it => openings_of(it, usual).size) == 2
    expect milestones_in(shut.daycare, shut.period).sum(it => openings_of(it, shut).size) == 0
  }
}
