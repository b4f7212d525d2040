import ./calendar { Period }
import ./drawn
import ./hours { Hours }
import ./license { Headcount }
import ./milestones { milestones_in }
import ./model
import ./people { Attendance }
import ./samples {
  all_day, ava, between, child, closed, day, mornings, small_daycare, spring, workweek,
}

const morning_noah = child("Noah", "2025-03-17", between(workweek, 700, 1200))

test "the obstacle is the last day without room, with its times and its limit" {
  outlook = Outlook(Forecast(small_daycare([morning_noah]), spring), ava)
  hours = between([:tuesday], 800, 1200)
  expect outlook.obstacle
    == :no_room(Breach { day: day("2027-03-16"), hours, of_infants: true, of_children: false })
}

test "a full day before the family wants to start is no obstacle" {
  forecast = Forecast(small_daycare([morning_noah]), spring)
  expect Outlook(forecast, child("Ava", "2026-10-01", all_day, from: "2027-03-17")).obstacle is none
  expect Outlook(forecast, child("Ava", "2026-10-01", all_day, from: "2027-07-01")).obstacle
    == :outside_period
}

test "of two milestones in one week, only the one that made the room gets the credit" {
  owen = child("Owen", "2023-01-01", between(workweek, 1300, 1700), until: "2027-03-16")
  forecast = Forecast(small_daycare([morning_noah, owen]), spring)
  outlook = Outlook(forecast, ava)
  expect milestones_in(forecast.daycare, forecast.period)
      .filter(it => outlook.is_let_in_by(it))
      .map(it => it.name)
    == ["Noah"]
}

// Adds up by how much one more child would be over the limits, in all of their hours that day.
fn excess(daycare: Daycare, hours: Hours, on: Day, is_infant: Bool) -> Int {
  if model.is_closed(daycare, on) { return 0 }
  counts = model.counts_on(daycare, on)
  model.quarters_there(Attendance { hours, first_day: on }, on).sum(quarter => {
    count = counts[quarter]
    limits = if count.has_helper { daycare.license.with_helper } else { daycare.license.alone }
    infants = if is_infant { count.infants + 1 } else { count.infants }
    max(count.children + 1 - limits.children, 0) + max(infants - limits.infants, 0)
  })
}

// Returns the quarter hours of the day `on` that someone has under each day's hours, from a day up
// to that one.
fn quarters_from(attendance: Attendance, from: Day, on: Day) -> List<List<Int>> {
  List.filled_by(
    max(on - from + 1, 0),
    offset => model.quarters_as_on(attendance, from + offset, on),
  )
}

// Returns the quarter hours of a later day that a child gave up at a milestone, and hasn't taken
// back, or that the helper took on and has kept.
fn freed_by(milestone: Milestone, on: Day) -> List<Int> {
  (attendance, from) = (milestone.attendance, milestone.takes_effect())
  (had, since) =
    (model.quarters_as_on(attendance, from - 1, on), quarters_from(attendance, from, on))
  match milestone.kind {
    :leaves(_) | :changes_hours(_) => had.filter(quarter => not since.any(it => it.has(quarter)))
    :helper_changes_hours if from == attendance.first_day => []
    :helper_starts | :helper_changes_hours => model.quarters_there(attendance, on)
      .filter(quarter => not had.has(quarter) and since.all(it => it.has(quarter)))
    else => []
  }
}

fn only_on(on: Day, quarters: [Int]) -> Attendance {
  Attendance { hours: Hours.matching((_, quarter) => quarters.has(quarter)), first_day: on }
}

// Returns the daycare just before a milestone and just after it, had it come by an earlier day.
fn brought_forward(daycare: Daycare, milestone: Milestone, to: Day) -> (Daycare, Daycare) {
  var before = copy daycare, after = copy daycare
  again = model.open_again(daycare, to)
  (there, freed) = (model.quarters_there(milestone.attendance, to), freed_by(milestone, again))
  if milestone.kind is :helper_starts | :helper_changes_hours
      and edit after.helper is some(helper) {
    helper.attendance = only_on(to, there + freed)
  }

  for it in daycare.booked.filter(it => it.name == milestone.name) {
    older = Child { ..it, born: day("2000-01-01") }
    if milestone.kind == :outgrows_infancy {
      // A birthday does nothing for the hours that the child has given up by then.
      kept = quarters_from(it.attendance, milestone.day, again).flat_map(quarters => quarters)
      after.put_booked(Child {
        ..it,
        attendance: only_on(to, there.filter(at => not kept.has(at))),
      })

      after.put_booked(Child {
        ..older,
        id: -1,
        attendance: only_on(to, there.filter(at => kept.has(at))),
      })
    }

    if milestone.kind is :leaves(as_infant) | :changes_hours(as_infant) {
      aged = if as_infant { it } else { older }
      before.put_booked(aged)
      after.put_booked(Child {
        ..aged,
        attendance: only_on(to, there.filter(at => not freed.has(at))),
      })
    }
  }

  (before, after)
}

// Whether a child would fit on a day, if some of the milestones before it were still to come.
fn fits_before(
  to_come: [Milestone],
  daycare: Daycare,
  asking: Child,
  on: Day,
  is_infant: Bool,
) -> Bool {
  counts = model.counts_on(daycare, on)
  wanted = Attendance { hours: asking.attendance.hours, first_day: on }
  model.quarters_there(wanted, on).all(quarter => {
    freeing = to_come.filter(it => freed_by(it, on).has(quarter))
    has_helper =
      counts[quarter].has_helper and not freeing.any(it => it.name == daycare.helper?.name)
    is_young = is_infant or to_come.any(it => it.name == asking.name)
    var count = Headcount { children: 1, infants: if is_young { 1 } else { 0 }, has_helper }
    for child in daycare.booked {
      kinds = freeing.filter(it => it.name == child.name).map(it => it.kind)
      is_there = model.quarters_there(child.attendance, on).has(quarter)
      if is_there or not kinds.is_empty() { count.children += 1 }
      is_held_back = kinds.any(it => it is :leaves(true) | :changes_hours(true))
        or to_come.any(
          it => it.name == child.name and would_be_an_infant_in(daycare, it, on, quarter)
        )
      if is_held_back or (is_there and model.is_infant(daycare.license, child, on)) {
        count.infants += 1
      }
    }

    model.is_legal(daycare.license, count)
  })
}

// Whether this is a birthday without which an infant would have a quarter hour of a later day.
fn would_be_an_infant_in(daycare: Daycare, milestone: Milestone, on: Day, quarter: Int) -> Bool {
  if milestone.kind != :outgrows_infancy { return false }
  since = quarters_from(milestone.attendance, milestone.day, on).map(it => it.has(quarter))
  was_there =
    model.quarters_there(milestone.attendance, model.open_again(daycare, on, step: -7)).has(quarter)
  since.first() == true or since.last() == true or (was_there and since.has(true))
}

// Takes the milestones that would have eased a family's last full day, until they make room.
fn changes_to_name(scene: drawn.Scene, asking: Child) -> List<Milestone> {
  (daycare, forecast, license) = (scene.daycare, scene.forecast(), scene.daycare.license)
  (hours, last_day) = (asking.attendance.hours, asking.attendance.last_day else Int.max_value())
  illegal_days = model.illegal_days(daycare, scene.today)
  start = model.first_start(daycare, asking, scene.today) else return []
  full = forecast.period.days().last_where(it => {
    is_infant = model.is_infant(license, asking, it)
    illegal_days.has(it) or (it <= last_day and excess(daycare, hours, it, is_infant) > 0)
  }) else return []

  if illegal_days.has(full) { return [] }
  was_wanted = full >= max(asking.born, asking.attendance.first_day)
  is_infant = model.is_infant(license, asking, if was_wanted { full } else { start })
  again = model.open_again(daycare, full)
  period = Period { first: scene.today, last: again }
  var easing = milestones_in(daycare, period).filter(milestone => {
    (before, after) = brought_forward(daycare, milestone, full)
    excess(after, hours, full, is_infant) < excess(before, hours, full, is_infant)
  })

  birthday = period.days().first_where(it => not model.is_infant(license, asking, it))
  if birthday is some(day)
      and excess(daycare, hours, full, false) < excess(daycare, hours, full, is_infant) {
    easing.push(Milestone {
      day,
      kind: :outgrows_infancy,
      name: asking.name,
      attendance: asking.attendance,
    })
  }

  is_still_infant = is_infant and model.is_infant(license, asking, again)
  var named = List<Milestone>()
  for day in full + 1..=min(again, last_day) {
    named.append(easing.filter(it => it.takes_effect() == day))
    to_come = easing.filter(it => day < it.takes_effect() <= again)
    if fits_before(to_come, daycare, asking, again, is_still_infant) { break }
  }

  named
}

fn names_and_days(outlook: Outlook, daycare: Daycare) -> List<(Text, Day)> {
  outlook.causes(daycare).filter_map(cause => match cause {
    :milestone(it) => some((it.name, it.day))
    :short_stay => none
  })
}

test "a family is named by just the milestones that ease its last full day, until there's room" (
  seed: u64,
) {
  set_time_limit(120s)
  for scene in [drawn.scene(seed), drawn.busy_week(seed)] {
    forecast = scene.forecast()
    for asking in scene.daycare.waiting {
      (outlook, expected) = (Outlook(forecast, asking), changes_to_name(scene, asking))
      expect milestones_in(forecast.daycare, forecast.period).filter(it => outlook.is_let_in_by(it))
        == milestones_in(forecast.daycare, forecast.period).filter(it => expected.has(it))
      (some(_), some(:no_room(breach))) = (outlook.start, outlook.obstacle) else continue
      if asking.attendance.has_ended_by(model.open_again(scene.daycare, breach.day)) { continue }
      expect names_and_days(outlook, scene.daycare) == expected.map(it => (it.name, it.day))
      expect not expected.is_empty()
    }
  }
}

// Returns the daycare as it would be on a later day if, after `day`, no child left, grew or gave up
// hours, and the helper took none on.
fn held_as_on(daycare: Daycare, day: Day, later: Day) -> Daycare {
  var held = copy daycare
  if edit held.helper is some(helper) {
    sets = quarters_from(helper.attendance, day, later)
    helper.attendance = only_on(later, sets[0].filter(quarter => sets.all(it => it.has(quarter))))
  }

  for child in daycare.booked {
    var staying = copy child
    staying.attendance =
      only_on(later, quarters_from(child.attendance, day, later).flat_map(it => it))
    if model.is_infant(daycare.license, child, day) { staying.born = day }
    held.put_booked(staying)
  }

  held
}

// Otherwise she'd refuse a child who asked to stay on, for a place that doesn't depend on them.
test "no milestone is named if the family would have had room with things as they were on its eve" (
  seed: u64,
) {
  set_time_limit(120s)
  scene = drawn.busy_week(seed)
  (daycare, forecast) = (scene.daycare, scene.forecast())
  for asking in daycare.waiting {
    outlook = Outlook(forecast, asking)
    full = offers.last_misfit(forecast, asking) else continue
    for milestone in milestones_in(forecast.daycare, forecast.period)
        .filter(it => outlook.is_let_in_by(it)) {
      eve = milestone.takes_effect() - 1
      is_infant = model.is_infant(daycare.license, asking, eve)
      again = model.open_again(daycare, full)
      expect excess(held_as_on(daycare, eve, again), asking.attendance.hours, again, is_infant) > 0
    }
  }
}

test "a leaving isn't credited if it's in other hours, or frees the wrong limit" {
  for other in [
    child("Leo", "2026-06-01", between(workweek, 1300, 1700), until: "2027-03-17"),
    child("Owen", "2023-01-01", mornings, until: "2027-03-17"),
  ] {
    var daycare = small_daycare([child("Noah", "2025-03-17", mornings), other])
    daycare.license.alone.children = 3
    forecast = Forecast(daycare, spring)
    outlook = Outlook(forecast, ava.with_hours(mornings))
    expect milestones_in(forecast.daycare, forecast.period)
        .filter(it => outlook.is_let_in_by(it))
        .map(it => it.name)
      == ["Noah"]
  }
}

test "a family that wants the period's last week is told of the full day after its closure" {
  finn = child("Finn", "2026-06-01", between([:monday], 800, 830))
  forecast = Forecast(closed(small_daycare([finn]), "2027-06-28", "2027-06-28"), spring)
  outlook = Outlook(forecast, child("Ava", "2026-10-01", all_day, from: "2027-06-22"))
  hours = finn.attendance.hours
  expect outlook.start is none
    and outlook.obstacle
      == :no_room(Breach { day: day("2027-07-05"), hours, of_infants: true, of_children: false })
  expect outlook.suggestions[0].child.attendance.hours == all_day.minus(hours)
}

// Whether a child loses days of care before a start, and leaves before the last day that was in
// their way comes round again.
fn has_only_the_end(daycare: Daycare, child: Child, start: Int) -> Bool {
  var enrolled = copy daycare
  enrolled.put_booked(child)
  first = child.attendance.first_day
  lost = List.filled_by(start - first, offset => first + offset)
  full = lost.last_where(it => not model.is_legal_day(enrolled, it)) else return false
  would_have_come = lost.any(
    it => not model.is_closed(daycare, it)
      and not model.quarters_there(child.attendance, it).is_empty()
  )
  would_have_come and not model.is_in_stay(child.attendance, model.open_again(daycare, full))
}

test "a suggestion of any kind is said to be for the last days just when it is" (seed: u64) {
  set_time_limit(120s)
  scene = drawn.short_stays(seed)
  (daycare, forecast) = (scene.daycare, scene.forecast())
  for it in daycare.waiting.flat_map(child => Outlook(forecast, child).suggestions) {
    expect is_for_last_days(forecast, it) == has_only_the_end(daycare, it.child, it.start)
  }
}
