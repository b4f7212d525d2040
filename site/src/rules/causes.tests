import ./drawn
import ./model
import ./offers
import ./outlook { Outlook }
import ./reason_model
import ./samples {
  all_day, ava, between, child, day, mornings, noah, small_daycare, spring, workweek,
}

test "a milestone eases a full day only if it comes within a week of it" {
  forecast = Forecast(small_daycare([noah]), spring)
  dates = DatePair { before: day("2027-03-16"), after: day("2027-03-23") }
  eased = ["2027-03-16", "2027-03-17", "2027-03-23", "2027-03-24"].map(text => {
    birthday = Milestone {
      day: day(text),
      kind: :outgrows_infancy,
      name: "Noah",
      attendance: noah.attendance,
    }

    relieves(birthday, forecast, dates, all_day, true)
  })

  expect eased == [false, true, true, false]
}

test "of two milestones in one week, only the one that made the room gets the credit" {
  owen = child("Owen", "2023-01-01", between(workweek, 1300, 1700), until: "2027-03-16")
  forecast = Forecast(small_daycare([noah.with_hours(between(workweek, 700, 1200)), owen]), spring)
  outlook = Outlook(forecast, ava)
  expect milestones_in(forecast.daycare, forecast.period)
      .filter(it => outlook.is_let_in_by(it))
      .map(it => it.name)
    == ["Noah"]
}

test "a leaving isn't credited if it's in other hours, or frees the wrong limit" {
  for other in [
    child("Leo", "2026-06-01", between(workweek, 1300, 1700), until: "2027-03-17"),
    child("Owen", "2023-01-01", mornings, until: "2027-03-17"),
  ] {
    var daycare = small_daycare([child("Noah", "2025-03-17", mornings), other])
    daycare.license.alone.children = 3
    forecast = Forecast(daycare, spring)
    outlook = Outlook(forecast, ava.with_hours(mornings))
    expect milestones_in(forecast.daycare, forecast.period)
        .filter(it => outlook.is_let_in_by(it))
        .map(it => it.name)
      == ["Noah"]
  }
}

fn names_and_days(outlook: Outlook, daycare: Daycare) -> List<(Text, Day)> {
  outlook.causes(daycare).filter_map(cause => match cause {
    :milestone(it) => some((it.name, it.day))
    :short_stay => none
  })
}

test "a family is named by just the milestones that ease its last full day, until there's room" (
  seed: u64,
) {
  set_time_limit(120s)
  for scene in [drawn.scene(seed), drawn.busy_week(seed)] {
    forecast = scene.forecast()
    for asking in scene.daycare.waiting {
      (outlook, expected) =
        (Outlook(forecast, asking), reason_model.milestones_to_name(scene, asking))
      expect milestones_in(forecast.daycare, forecast.period).filter(it => outlook.is_let_in_by(it))
        == milestones_in(forecast.daycare, forecast.period).filter(it => expected.has(it))
      (some(_), some(:no_room(breach))) = (outlook.start, outlook.obstacle) else continue
      if asking.attendance.has_ended_by(model.open_again(scene.daycare, breach.day)) { continue }
      expect names_and_days(outlook, scene.daycare) == expected.map(it => (it.name, it.day))
      expect not expected.is_empty()
    }
  }
}

// Otherwise she'd refuse a child who asked to stay on, for a place that doesn't depend on them.
test "no milestone is named if the family would have had room with things as they were on its eve" (
  seed: u64,
) {
  set_time_limit(120s)
  scene = drawn.busy_week(seed)
  (daycare, forecast) = (scene.daycare, scene.forecast())
  for asking in daycare.waiting {
    outlook = Outlook(forecast, asking)
    full = offers.last_misfit(forecast, asking) else continue
    for milestone in milestones_in(forecast.daycare, forecast.period)
        .filter(it => outlook.is_let_in_by(it)) {
      eve = milestone.takes_effect() - 1
      is_infant = model.is_infant(daycare.license, asking, eve)
      again = model.open_again(daycare, full)
      held = reason_model.held_as_on(daycare, eve, again)
      expect reason_model.excess(held, asking.attendance.hours, again, is_infant) > 0
    }
  }
}
