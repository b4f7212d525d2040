// A slow model of the rules, and the offers for drawn daycares compared with it. The model works
// from calendar dates, and only reads the records' fields. It mustn't call the code that it checks.
import time { Date }
import ./breaches { first_breach }
import ./daycare { Daycare, OpeningHours }
import ./drawn
import ./hours { Hours, Visit }
import ./license { Headcount, License, Limits }
import ./outlook { Outlook }
import ./people { Attendance, Child }

fn date(day: Int) -> Date { Date.from_day_number(day) }

fn months_between(from: Int, to: Int) -> Int { date(from).months_until(date(to)) }

// Returns the dates of the booked starts and changes of hours, up to three years ahead.
fn starts_and_changes(daycare: Daycare, today: Int) -> List<Int> {
  var days = daycare.booked.map(child => Int(child.attendance.first_day))
  var stays = daycare.booked.map(child => child.attendance)
  if daycare.helper is some(helper) { stays.push(helper.attendance) }
  for stay in stays {
    for change in stay.changes {
      if is_in_stay(stay, change.day) { days.push(change.day) }
    }
  }

  days.filter(day => months_between(today, day - 1) < 36)
}

pub fn planned_days(daycare: Daycare, today: Int) -> List<Int> {
  var last = today
  while months_between(today, last + 1) < daycare.planning_months { last += 1 }
  for day in starts_and_changes(daycare, today) { last = max(last, day + 6) }
  List.filled_by(last - today + 1, offset => today + offset)
}

// Adds the first open date of each weekday from each start or change, wherever that falls.
pub fn checked_days(daycare: Daycare, today: Int) -> List<Int> {
  firsts = starts_and_changes(daycare, today).flat_map(day => first_week(daycare, day))
  Set.of(planned_days(daycare, today) + firsts.filter(day => day >= today)).keys().sorted()
}

pub fn is_in_stay(attendance: Attendance, day: Int) -> Bool {
  attendance.first_day <= day and day <= (attendance.last_day else day)
}

pub fn hours_in_force(attendance: Attendance, day: Int) -> Hours {
  attendance.changes.filter(it => it.day <= day).max_by(it => it.day)?.hours else attendance.hours
}

// Returns the quarter hours of a day in which someone is there.
pub fn quarters_there(attendance: Attendance, day: Int) -> List<Int> {
  var quarters = List<Int>()
  if not is_in_stay(attendance, day) { return quarters }
  weekday = date(day).weekday()
  for visit in hours_in_force(attendance, day).visits {
    if Int(visit.weekday) + 1 != weekday { continue }
    for quarter in visit.from..visit.to { quarters.push(quarter) }
  }

  quarters
}

// Returns the quarter hours that someone would have on a day, if things stayed as on another.
pub fn quarters_as_on(attendance: Attendance, as_on: Int, day: Int) -> List<Int> {
  if not is_in_stay(attendance, as_on) { return [] }
  quarters_there(Attendance { hours: hours_in_force(attendance, as_on), first_day: day }, day)
}

pub fn is_infant(license: License, child: Child, day: Int) -> Bool {
  months_between(child.born, day) < license.infant_months
}

pub fn is_closed(daycare: Daycare, day: Int) -> Bool {
  daycare.closures.any(it => it.first <= day and day <= it.last)
}

// Steps a week at a time, forward or back, to another date on which she isn't closed.
pub fn open_again(daycare: Daycare, day: Int, step: Int = 7) -> Int {
  var found = day + step
  while is_closed(daycare, found) { found += step }
  found
}

pub fn counts_on(daycare: Daycare, day: Int) -> List<Headcount> {
  var counts = List.filled(96, Headcount { children: 0, infants: 0, has_helper: false })
  if is_closed(daycare, day) { return counts }
  for child in daycare.booked {
    infants = if is_infant(daycare.license, child, day) { 1 } else { 0 }
    for quarter in quarters_there(child.attendance, day) {
      counts[quarter].children += 1
      counts[quarter].infants += infants
    }
  }

  helper = daycare.helper else return counts
  for quarter in quarters_there(helper.attendance, day) { counts[quarter].has_helper = true }
  counts
}

pub fn is_legal(license: License, count: Headcount) -> Bool {
  limits = if count.has_helper { license.with_helper } else { license.alone }
  count.children <= limits.children and count.infants <= limits.infants
}

pub fn has_room(license: License, count: Headcount, for_infant: Bool) -> Bool {
  infants = count.infants + if for_infant { 1 } else { 0 }
  is_legal(license, Headcount { ..count, children: count.children + 1, infants })
}

pub fn is_legal_day(daycare: Daycare, day: Int) -> Bool {
  counts_on(daycare, day).all(count => is_legal(daycare.license, count))
}

pub fn illegal_days(daycare: Daycare, today: Int) -> List<Int> {
  checked_days(daycare, today).filter(day => not is_legal_day(daycare, day))
}

// Whether a booking left each date as it was, of those that were checked and those that now are.
pub fn breaks_no_limit(before: Daycare, after: Daycare, today: Int) -> Bool {
  days = Set.of(checked_days(before, today) + checked_days(after, today)).keys()
  days.all(day => is_legal_day(after, day) == is_legal_day(before, day))
}

// Enrolls the child, and returns the first of their days after which nothing is wrong.
pub fn first_start(daycare: Daycare, child: Child, today: Int) -> Int? {
  days = planned_days(daycare, today)
  var enrolled = copy daycare
  enrolled.put_booked(child)
  last_illegal =
    checked_days(daycare, today).last_where(day => not is_legal_day(enrolled, day)) else 0
  days.first_where(day => {
    comes = day >= child.born and not quarters_there(child.attendance, day).is_empty()
    comes
      and not is_closed(daycare, day)
      and day > last_illegal
      and days.has(day + 6)
      and first_week(daycare, day).all(it => {
        counts = counts_on(enrolled, it)
        quarters_there(child.attendance, it)
          .all(quarter => is_legal(daycare.license, counts[quarter]))
      })
  })
}

// Returns the first date of each weekday, from a day on, on which she isn't closed.
pub fn first_week(daycare: Daycare, from: Int) -> List<Int> {
  List.filled_by(7, offset => open_again(daycare, from + offset - 7))
}

// Cuts each visit at the times that she opens and closes, and keeps the parts that are outside.
pub fn outside_part(open: OpeningHours, hours: Hours) -> Hours {
  var visits = List<Visit>()
  for visit in hours.visits {
    if not open.weekdays.has(visit.weekday) {
      visits.push(visit)
      continue
    }

    if visit.from < open.from { visits.push(Visit { ..visit, to: min(visit.to, open.from) }) }
    if visit.to > open.to {
      visits.push(Visit { ..visit, from: max(visit.from, open.to) })
    }
  }

  Hours { visits }
}

test "the period, each count and the first breach are the model's" (seed: u64) {
  set_time_limit(120s)
  scene = drawn.scene(seed)
  forecast = scene.forecast()
  expect forecast.period.days() == planned_days(scene.daycare, scene.today)
  expect forecast.dates == checked_days(scene.daycare, scene.today)
  for day in forecast.dates {
    counts = List.filled_by(96, quarter => forecast.headcount(day, quarter))
    expect counts == counts_on(scene.daycare, day)
  }

  expect first_breach(forecast)?.day == illegal_days(scene.daycare, scene.today).first()
}

test "the earliest start is the model's" (seed: u64) {
  set_time_limit(120s)
  scene = drawn.scene(seed)
  forecast = scene.forecast()
  for child in scene.daycare.waiting {
    expect Outlook(forecast, child).start == first_start(scene.daycare, child, scene.today)
  }
}

test "a late start or change is held, and warned of, whatever is closed around it" (seed: u64) {
  set_time_limit(120s)
  scene = drawn.held_place(seed)
  (daycare, today, forecast) = (scene.daycare, scene.today, scene.forecast())
  expect first_breach(forecast)?.day == illegal_days(daycare, today).first()
  for child in daycare.waiting {
    outlook = Outlook(forecast, child)
    expect outlook.start == first_start(daycare, child, today)
    for it in outlook.suggestions { expect first_start(daycare, it.child, today) == it.start }
  }
}

test "a suggestion is small, and sooner" (seed: u64) {
  set_time_limit(120s)
  scene = drawn.scene(seed)
  forecast = scene.forecast()
  for child in scene.daycare.waiting {
    outlook = Outlook(forecast, child)
    asked = child.attendance.hours
    for suggestion in outlook.suggestions {
      offered = suggestion.child.attendance.hours
      expect suggestion.child == child.with_hours(offered)
      expect suggestion.start + 7 <= (outlook.start else Int.max_value())
      expect offered != asked and offered.size() <= asked.size() <= offered.size() * 2
    }
  }
}

test "a wait that ends has a cause to show" (seed: u64) {
  set_time_limit(120s)
  scene = drawn.scene(seed)
  forecast = scene.forecast()
  for child in scene.daycare.waiting {
    outlook = Outlook(forecast, child)
    if outlook.start is not none and outlook.obstacle is some(:no_room(_)) {
      expect not outlook.causes(scene.daycare).is_empty()
    }
  }
}

test "a family is told that she's closed just when that's all that they wait for" (seed: u64) {
  set_time_limit(120s)
  scene = drawn.scene(seed)
  (daycare, today, forecast) = (scene.daycare, scene.today, scene.forecast())
  for child in daycare.waiting {
    var roomy = Daycare(daycare.license, daycare.open)
    roomy.license.alone = Limits { children: 30, infants: 30 }
    roomy.license.with_helper = roomy.license.alone
    roomy.helper = daycare.helper
    for booked in daycare.booked { roomy.put_booked(booked) }
    wanted = first_start(roomy, child, today) else continue
    roomy.closures = daycare.closures
    start = first_start(daycare, child, today) else continue
    is_for_closure = start > wanted
      and start == first_start(roomy, child, today)
      and illegal_days(daycare, today).all(it => it < wanted)
    expect (Outlook(forecast, child).obstacle == :in_closure(wanted)) == is_for_closure
  }
}
