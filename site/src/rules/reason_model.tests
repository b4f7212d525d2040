// A slow model of what a family is told about its wait, built on model.tests. It takes the list of
// milestones from the program, and mustn't call causes.stet, easing.stet or outlook.stet, which it
// checks.
import ./calendar { Day, Period }
import ./daycare { Daycare }
import ./drawn
import ./hours { Hours }
import ./license { Headcount }
import ./milestones { Milestone, milestones_in }
import ./model
import ./people { Attendance, Child }
import ./samples { day }

// Takes the milestones that would have eased a family's last full day, until they make room.
pub fn milestones_to_name(scene: drawn.Scene, asking: Child) -> List<Milestone> {
  (daycare, forecast, license) = (scene.daycare, scene.forecast(), scene.daycare.license)
  (hours, last_day) = (asking.attendance.hours, asking.attendance.last_day else Int.max_value())
  illegal_days = model.illegal_days(daycare, scene.today)
  start = model.first_start(daycare, asking, scene.today) else return []
  full = forecast.period.days().last_where(it => {
    is_infant = model.is_infant(license, asking, it)
    illegal_days.has(it) or (it <= last_day and excess(daycare, hours, it, is_infant) > 0)
  }) else return []

  if illegal_days.has(full) { return [] }
  was_wanted = full >= max(asking.born, asking.attendance.first_day)
  is_infant = model.is_infant(license, asking, if was_wanted { full } else { start })
  again = model.open_again(daycare, full)
  period = Period { first: scene.today, last: again }
  var easing = milestones_in(daycare, period).filter(milestone => {
    (before, after) = brought_forward(daycare, milestone, full)
    excess(after, hours, full, is_infant) < excess(before, hours, full, is_infant)
  })

  birthday = period.days().first_where(it => not model.is_infant(license, asking, it))
  if birthday is some(day)
      and excess(daycare, hours, full, false) < excess(daycare, hours, full, is_infant) {
    easing.push(Milestone {
      day,
      kind: :outgrows_infancy,
      name: asking.name,
      attendance: asking.attendance,
    })
  }

  is_still_infant = is_infant and model.is_infant(license, asking, again)
  var named = List<Milestone>()
  for day in full + 1..=min(again, last_day) {
    named.append(easing.filter(it => it.takes_effect() == day))
    to_come = easing.filter(it => day < it.takes_effect() <= again)
    if fits_before(to_come, daycare, asking, again, is_still_infant) { break }
  }

  named
}

// Adds up by how much one more child would be over the limits, in all of their hours that day.
pub fn excess(daycare: Daycare, hours: Hours, on: Day, is_infant: Bool) -> Int {
  if model.is_closed(daycare, on) { return 0 }
  counts = model.counts_on(daycare, on)
  model.quarters_there(Attendance { hours, first_day: on }, on).sum(quarter => {
    count = counts[quarter]
    limits = if count.has_helper { daycare.license.with_helper } else { daycare.license.alone }
    infants = if is_infant { count.infants + 1 } else { count.infants }
    max(count.children + 1 - limits.children, 0) + max(infants - limits.infants, 0)
  })
}

// Returns the quarter hours of the day `on` that someone has under each day's hours, from a day up
// to that one.
fn quarters_from(attendance: Attendance, from: Day, on: Day) -> List<List<Int>> {
  List.filled_by(
    max(on - from + 1, 0),
    offset => model.quarters_as_on(attendance, from + offset, on),
  )
}

// Returns the quarter hours of a later day that a child gave up at a milestone, and hasn't taken
// back, or that the helper took on and has kept.
fn freed_by(milestone: Milestone, on: Day) -> List<Int> {
  (attendance, from) = (milestone.attendance, milestone.takes_effect())
  (had, since) =
    (model.quarters_as_on(attendance, from - 1, on), quarters_from(attendance, from, on))
  match milestone.kind {
    :leaves(_) | :changes_hours(_) => had.filter(quarter => not since.any(it => it.has(quarter)))
    :helper_changes_hours if from == attendance.first_day => []
    :helper_starts | :helper_changes_hours => model.quarters_there(attendance, on)
      .filter(quarter => not had.has(quarter) and since.all(it => it.has(quarter)))
    else => []
  }
}

fn only_on(on: Day, quarters: [Int]) -> Attendance {
  Attendance { hours: Hours.matching((_, quarter) => quarters.has(quarter)), first_day: on }
}

// Returns the daycare just before a milestone and just after it, had it come by an earlier day.
fn brought_forward(daycare: Daycare, milestone: Milestone, to: Day) -> (Daycare, Daycare) {
  var before = copy daycare, after = copy daycare
  again = model.open_again(daycare, to)
  (there, freed) = (model.quarters_there(milestone.attendance, to), freed_by(milestone, again))
  if milestone.kind is :helper_starts | :helper_changes_hours
      and edit after.helper is some(helper) {
    helper.attendance = only_on(to, there + freed)
  }

  for it in daycare.booked.filter(it => it.name == milestone.name) {
    older = Child { ..it, born: day("2000-01-01") }
    if milestone.kind == :outgrows_infancy {
      // A birthday does nothing for the hours that the child has given up by then.
      kept = quarters_from(it.attendance, milestone.day, again).flat_map(quarters => quarters)
      after.put_booked(Child {
        ..it,
        attendance: only_on(to, there.filter(at => not kept.has(at))),
      })

      after.put_booked(Child {
        ..older,
        id: -1,
        attendance: only_on(to, there.filter(at => kept.has(at))),
      })
    }

    if milestone.kind is :leaves(as_infant) | :changes_hours(as_infant) {
      aged = if as_infant { it } else { older }
      before.put_booked(aged)
      after.put_booked(Child {
        ..aged,
        attendance: only_on(to, there.filter(at => not freed.has(at))),
      })
    }
  }

  (before, after)
}

// Whether a child would fit on a day, if some of the milestones before it were still to come.
fn fits_before(
  to_come: [Milestone],
  daycare: Daycare,
  asking: Child,
  on: Day,
  is_infant: Bool,
) -> Bool {
  counts = model.counts_on(daycare, on)
  wanted = Attendance { hours: asking.attendance.hours, first_day: on }
  model.quarters_there(wanted, on).all(quarter => {
    freeing = to_come.filter(it => freed_by(it, on).has(quarter))
    has_helper =
      counts[quarter].has_helper and not freeing.any(it => it.name == daycare.helper?.name)
    is_young = is_infant or to_come.any(it => it.name == asking.name)
    var count = Headcount { children: 1, infants: if is_young { 1 } else { 0 }, has_helper }
    for child in daycare.booked {
      kinds = freeing.filter(it => it.name == child.name).map(it => it.kind)
      is_there = model.quarters_there(child.attendance, on).has(quarter)
      if is_there or not kinds.is_empty() { count.children += 1 }
      is_held_back = kinds.any(it => it is :leaves(true) | :changes_hours(true))
        or to_come.any(
          it => it.name == child.name and would_be_an_infant_in(daycare, it, on, quarter)
        )
      if is_held_back or (is_there and model.is_infant(daycare.license, child, on)) {
        count.infants += 1
      }
    }

    model.is_legal(daycare.license, count)
  })
}

// Whether this is a birthday without which an infant would have a quarter hour of a later day.
fn would_be_an_infant_in(daycare: Daycare, milestone: Milestone, on: Day, quarter: Int) -> Bool {
  if milestone.kind != :outgrows_infancy { return false }
  since = quarters_from(milestone.attendance, milestone.day, on).map(it => it.has(quarter))
  was_there =
    model.quarters_there(milestone.attendance, model.open_again(daycare, on, step: -7)).has(quarter)
  since.first() == true or since.last() == true or (was_there and since.has(true))
}

// Returns the daycare as it would be on a later day if, after `day`, no child left, grew or gave up
// hours, and the helper took none on.
pub fn held_as_on(daycare: Daycare, day: Day, later: Day) -> Daycare {
  var held = copy daycare
  if edit held.helper is some(helper) {
    sets = quarters_from(helper.attendance, day, later)
    helper.attendance = only_on(later, sets[0].filter(quarter => sets.all(it => it.has(quarter))))
  }

  for child in daycare.booked {
    var staying = copy child
    staying.attendance =
      only_on(later, quarters_from(child.attendance, day, later).flat_map(it => it))
    if model.is_infant(daycare.license, child, day) { staying.born = day }
    held.put_booked(staying)
  }

  held
}

// Whether a child loses days of care before a start, and leaves before the last day that was in
// their way comes round again.
pub fn has_only_the_end(daycare: Daycare, child: Child, start: Int) -> Bool {
  var enrolled = copy daycare
  enrolled.put_booked(child)
  first = child.attendance.first_day
  lost = List.filled_by(start - first, offset => first + offset)
  full = lost.last_where(it => not model.is_legal_day(enrolled, it)) else return false
  would_have_come = lost.any(
    it => not model.is_closed(daycare, it)
      and not model.quarters_there(child.attendance, it).is_empty()
  )
  would_have_come and not model.is_in_stay(child.attendance, model.open_again(daycare, full))
}
