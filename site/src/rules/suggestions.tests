import random
import ./checked_dates { planning_period }
import ./drawn
import ./model
import ./samples { all_day, between, child, day, mondays, small_daycare, spring, workweek }

fn infant(hours: Hours) -> Child { child("Leo", "2026-06-01", hours) }

// Returns the hours and start date of each suggestion for an infant who asks for these hours.
fn suggested(booked: List<Child>, asked: Hours) -> List<(Hours, Day)> {
  forecast = Forecast(small_daycare(booked), spring)
  ava = child("Ava", "2026-10-01", asked)
  found = suggestions(forecast, ava, earliest_start(forecast, ava))
  found.map(it => (it.child.attendance.hours, it.start))
}

test "only the day that clashes is changed, and by no more than it needs" {
  early = infant(between([:tuesday], 700, 830))
  expect suggested([early], between([:monday, :tuesday], 800, 1700))[0]
    == (mondays.plus(between([:tuesday], 830, 1700)), spring.first)
}

test "a visit may be moved by an hour, but not by an hour and a quarter" {
  expect suggested([infant(between(workweek, 1600, 1800))], all_day)
    == [(between(workweek, 800, 1600), spring.first)]
  expect suggested([infant(between(workweek, 1545, 1800))], all_day).is_empty()
}

test "a short visit is moved, since cutting it would leave too little" {
  asked = between(workweek, 800, 900)
  expect suggested([infant(between(workweek, 700, 900))], asked)
    == [(between(workweek, 900, 930), spring.first)]
}

test "a visit isn't moved to before the daycare opens" {
  expect suggested([infant(between(workweek, 700, 1200))], between(workweek, 700, 800)).is_empty()
}

test "a larger move is listed too if it brings a sooner start" {
  late = infant(between(workweek, 1645, 1800))
  leaver = child("Max", "2026-06-01", between(workweek, 1615, 1645), until: "2027-04-30")
  expect suggested([late, leaver], all_day) == [
    (between(workweek, 800, 1645), day("2027-05-03")),
    (between(workweek, 800, 1615), spring.first),
  ]
}

test "a full day is swapped for an open one, or dropped" {
  booked = infant(between([:wednesday, :thursday], 800, 1700))
  expect suggested([booked], between([:monday, :tuesday, :wednesday], 800, 1700)) == [
    (between([:monday, :tuesday, :friday], 800, 1700), spring.first),
    (between([:monday, :tuesday], 800, 1700), spring.first),
  ]
}

test "nothing is suggested unless it gains a week" {
  expect suggested([], between([:friday], 800, 1700)).is_empty()
  early = between(workweek, 700, 815)
  expect suggested([child("Noah", "2025-03-05", early)], all_day).is_empty()
  expect suggested([child("Noah", "2025-03-08", early)], all_day)
    == [(between(workweek, 815, 1700), spring.first)]
}

test "a visit isn't moved onto the child's next one" {
  early = infant(between(workweek, 700, 900))
  first_visit = between(workweek, 800, 900)
  next_visit = between(workweek, 945, 1200)
  for next_begins in [930, 945] {
    expect suggested([early], first_visit.plus(between(workweek, next_begins, 1200)))
      == [(between(workweek, 900, 930).plus(next_visit), spring.first)]
  }
}

test "a visit makes way for its neighbor, if that's the only move that works" {
  early = infant(between(workweek, 700, 900))
  asked = between(workweek, 800, 900).plus(between(workweek, 915, 1200))
  expect suggested([early], asked)
    == [(between(workweek, 900, 930).plus(between(workweek, 945, 1200)), spring.first)]
}

test "two visits aren't both moved into the one gap between them" {
  for gap_ends in [930, 1000] {
    gap = between(workweek, 900, gap_ends)
    asked = between(workweek, 800, gap_ends + 100).minus(gap)
    expect suggested([infant(between(workweek, 700, 1800).minus(gap))], asked).is_empty()
  }
}

test "a visit outside the opening hours isn't moved to another time that's outside them" {
  for (weekday, from) in [(Weekday.monday, 500), (Weekday.saturday, 900)] {
    asked = between([weekday], from, from + 100)
    expect suggested([infant(asked)], asked).all(((hours, _)) => not hours.has_day(weekday))
  }
}

test "a day isn't given up if it's more than half of the hours" {
  booked = infant(between([:wednesday, :thursday, :friday], 700, 1800))
  short_days = between([:monday, :tuesday], 800, 1000)
  expect suggested([booked], short_days.plus(between([:wednesday], 800, 1200)))
    == [(short_days, spring.first)]
  expect suggested([booked], short_days.plus(between([:wednesday], 800, 1215))).is_empty()
}

// Returns the soonest start that any of these hours would have, if that gains a week. A family
// whose dates have no possible first day is told that, since room isn't what they lack.
fn best_start(forecast: Forecast, asking: Child, tried: [Hours]) -> Day? {
  if wanted_start(asking, forecast.period) is none { return none }
  best = try tried.filter_map(hours => earliest_start(forecast, asking.with_hours(hours))).min()
  if best + 7 <= (earliest_start(forecast, asking) else Int.max_value()) { best } else { none }
}

test "the best day to swap or give up is always found" (seed: u64) {
  set_time_limit(120s)
  for scene in [drawn.scene(seed), drawn.short_stays(seed)] { expect_the_best_days(scene) }
}

// Whether a family with these hours would come on a weekday, on some open date of their stay.
fn comes_on(forecast: Forecast, swapped: Child, weekday: Weekday) -> Bool {
  start = earliest_start(forecast, swapped) else return false
  model.first_week(forecast.daycare, start)
    .any(it => weekday_of(it) == weekday and model.is_in_stay(swapped.attendance, it))
}

fn expect_the_best_days(scene: drawn.Scene) {
  forecast = scene.forecast()
  for asking in scene.daycare.waiting {
    asked = asking.attendance.hours
    var swaps = List<Hours>(), drops = List<Hours>()
    for from in asked.weekdays() {
      rest = asked.minus(between([from], 0, 2400))
      if asked.weekdays().size >= 3 and rest.size() * 2 >= asked.size() { drops.push(rest) }
      for to in scene.daycare.open.weekdays.filter(it => not asked.has_day(it)) {
        moved = asked.visits_on(from).map(visit => Visit { ..visit, weekday: to })
        swapped = rest.plus(Hours { visits: moved })
        if comes_on(forecast, asking.with_hours(swapped), to) { swaps.push(swapped) }
      }
    }

    found = suggestions(forecast, asking, earliest_start(forecast, asking))
    expect found.first_where(it => it.kind is :swap(_, _))?.start
      == best_start(forecast, asking, swaps)
    expect found.first_where(it => it.kind is :drop(_))?.start
      == best_start(forecast, asking, drops)
  }
}

// Returns the visit with its ends moved, or as it was if that isn't a small move.
fn shifted(visit: Visit, drop_off: Int, pick_up: Int, open: OpeningHours) -> Visit {
  (from, to) = (visit.from + drop_off, visit.to + pick_up)
  if not (to - from <= visit.size() <= (to - from) * 2) { return visit }
  for quarter in from..to {
    is_open = open.weekdays.has(visit.weekday) and open.from <= quarter < open.to
    if not is_open and not visit.has(visit.weekday, quarter) { return visit }
  }

  Visit { ..visit, from, to }
}

// Tries every small move of one day's visits, for one that keeps them apart and in free times.
fn can_place(visits: [Visit], after: Int, free: Hours, open: OpeningHours) -> Bool {
  visit = visits.first() else return true
  for drop_off in -4..=4 {
    for pick_up in -4..=4 {
      moved = shifted(visit, drop_off, pick_up, open)
      is_free = free.visits.any(
        it => it.weekday == moved.weekday and it.from <= moved.from and moved.to <= it.to
      )
      if is_free and moved.from > after and can_place(visits[1..], moved.to, free, open) {
        return true
      }
    }
  }

  false
}

// Whether some moving of the times would start a family a week sooner than any that it's offered.
fn misses_a_retiming(forecast: Forecast, asking: Child) -> Bool {
  (daycare, period) = (forecast.daycare, forecast.period)
  asked_start = earliest_start(forecast, asking)
  found = suggestions(forecast, asking, asked_start).filter(it => it.kind is :retime(_))
  best = found.map(it => it.start).min() else asked_start else Int.max_value()
  start = period.days()
      .last_where(it => it + 7 <= best and first_possible_start(forecast, asking, it) == it)
    else return false
  if model.illegal_days(daycare, period.first).any(it => it >= start) { return false }

  var free = between(Weekday.all, 0, 2400)
  checked = model.checked_days(daycare, period.first).filter(it => it >= start)
  for it in checked + model.first_week(daycare, start) {
    if model.is_closed(daycare, it) or not model.is_in_stay(asking.attendance, it) { continue }
    (counts, is_infant) =
      (model.counts_on(daycare, it), model.is_infant(daycare.license, asking, it))
    free = free.minus(
      Hours.matching(
        (weekday, quarter) => weekday == weekday_of(it)
          and not model.has_room(daycare.license, counts[quarter], is_infant)
      )
    )
  }

  Weekday.all.all(it => can_place(asking.attendance.hours.visits_on(it), -1, free, daycare.open))
}

test "no other moving of the times beats the suggestions by a week" (seed: u64) {
  set_time_limit(120s)
  for scene in [drawn.scene(seed), drawn.held_place(seed)] {
    forecast = scene.forecast()
    for asking in scene.daycare.waiting { expect not misses_a_retiming(forecast, asking) }
  }
}

// Here nearly every visit has to compete with a neighbor for the same gap.
test "nor does it in a morning that's crowded with short visits" (seed: u64) {
  set_time_limit(120s)
  var rng = random.new(seed)
  quarters = List.filled_by(21, index => 32 + index)
  hours = List.filled_by(3, _ => {
    ends = rng.sample(quarters, rng.between(1, 3) * 2).sorted()
    Hours { visits: ends.chunks(2).map(it => Visit { weekday: :monday, from: it[0], to: it[1] }) }
  })

  leaver = child("Max", "2026-06-01", hours[0].minus(hours[1]), until: "2027-03-12")
  var daycare = small_daycare([leaver, infant(hours[1])])
  daycare.planning_months = 1
  forecast = Forecast(daycare, planning_period(daycare, spring.first))
  expect not misses_a_retiming(forecast, child("Ava", "2026-10-01", hours[2]))
}
