// Draws whole daycares for the generated tests. They're nearly full, and their dates and times are
// close together, so that families have to wait and things often happen on the same day.
import random { Rng }
import time { Date }
import ./calendar { EnteredDay, Period, Weekday }
import ./checked_dates { planning_period }
import ./closures { Closure }
import ./daycare { Daycare, OpeningHours }
import ./forecast { Forecast }
import ./hours { Hours, Visit }
import ./license { License, Limits }
import ./model
import ./outlook
import ./people { Attendance, Child, Helper, HoursChange }
import ./samples { changing, day, small_daycare, workweek }

// These are above any booked child's.
const waiting_ids = [20, 21, 22]

pub data Scene { daycare: Daycare, today: EnteredDay }

pub fn Scene.period(self) -> Period { planning_period(@daycare, @today) }

pub fn Scene.forecast(self) -> Forecast { Forecast(@daycare, @period()) }

pub fn scene(seed: u64, today: EnteredDay? = none) -> Scene {
  var rng = random.new(seed)
  first = today else any_today(edit rng)
  planning_months = if rng.chance(0.1) { rng.between(1, 36) } else { rng.between(1, 5) }
  days = planning_months * 31
  eventful_days = List.filled_by(3, _ => first + rng.below(days))
  open = opening_hours(edit rng)
  var dice = Dice { rng, today: first, days, open, eventful_days }
  Scene { daycare: dice.daycare(planning_months), today: first }
}

fn any_today(edit rng: Rng) -> EnteredDay { rng.between(day("2026-01-01"), day("2032-12-31")) }

fn opening_hours(edit rng: Rng) -> OpeningHours {
  var weekdays = Weekday.all.filter(_ => rng.chance(0.7))
  if weekdays.is_empty() { weekdays.push(:sunday) }
  size = rng.between(8, 44)
  from = rng.between(-10, 106 - size).clamp(0, 96 - size)
  OpeningHours { weekdays, from, to: from + size }
}

type Dice { rng: Rng, today: Int, days: Int, open: OpeningHours, eventful_days: List<Int> }

fn Dice.empty_daycare(edit self, planning_months: Int) -> Daycare {
  var daycare = Daycare(@license(), @open)
  daycare.planning_months = planning_months
  daycare
}

fn Dice.daycare(edit self, planning_months: Int) -> Daycare {
  var daycare = @empty_daycare(planning_months)
  share_changing = if @rng.chance(0.4) { 0.0 } else { 0.5 }
  if @rng.chance(0.7) {
    daycare.helper = Helper { name: "Rosa", attendance: @changing(@attendance(), share_changing) }
  }

  // A few providers have booked more children than they may.
  is_careless = @rng.chance(0.15)
  for id in 0..@rng.between(0, 14) {
    child = @child(id, daycare.license)
    daycare.put_booked(Child { ..child, attendance: @changing(child.attendance, share_changing) })
    if not is_careless and not model.illegal_days(daycare, @today).is_empty() {
      daycare.remove_child(id)
    }
  }

  for id in waiting_ids { daycare.put_waiting(@child(id, daycare.license)) }
  daycare.closures = @closures(planning_period(daycare, @today))
  daycare
}

// Half of the daycares close, mostly near the other events, today or the end of the period.
fn Dice.closures(edit self, period: Period) -> List<Closure> {
  if @rng.chance(0.5) { return [] }
  List.filled_by(@rng.between(1, 5), _ => {
    near =
      [period.first, period.last - 6, @some_day(), @eventful_day(), @eventful_day()][@rng.below(5)]
    first = near + @rng.between(-4, 7)
    Closure { first, last: first + @rng.below([1, 7, 7, 20][@rng.below(4)]) }
  })
}

fn Dice.license(edit self) -> License {
  children = if @rng.chance(0.8) { @rng.between(1, 3) } else { @rng.between(0, 8) }
  alone = Limits { children, infants: @rng.between(0, children) }
  helped = children + @rng.below(3)
  with_helper = Limits { children: helped, infants: @rng.between(alone.infants, helped) }
  License { infant_months: @rng.between(1, 36), alone, with_helper }
}

fn Dice.child(edit self, id: Int, license: License) -> Child {
  Child { id, name: "Child {id}", born: @birth_date(license), attendance: @attendance() }
}

// Many children outgrow infancy in the period, and many were born in the last days of a month.
fn Dice.birth_date(edit self, license: License) -> Int {
  if @rng.chance(0.3) { return @today - @rng.between(-40, 1800) }
  due = Date.from_day_number(@some_day())
  born = due.plus_months(-license.infant_months) else panic("it's far from the year 0")
  if @rng.chance(0.6) { return born.day_number() }
  last = time.days_in_month(born.year, born.month)
  Date { ..born, day: last - @rng.below(3) }.day_number()
}

fn Dice.some_day(edit self) -> Int {
  if @rng.chance(0.5) { return @today + @rng.below(@days + 20) }
  @eventful_day()
}

fn Dice.eventful_day(edit self) -> Int { @eventful_days[@rng.below(@eventful_days.size)] }

fn Dice.attendance(edit self) -> Attendance {
  first_day = if @rng.chance(0.7) { @today - @rng.below(30) } else { @some_day() }
  var attendance = Attendance { hours: @hours(), first_day }
  if @rng.chance(0.45) { attendance.last_day = max(first_day, @some_day()) }
  attendance
}

// Gives a share of people up to four changes. Some are only days apart, and some outside the stay.
fn Dice.changing(edit self, take attendance: Attendance, share: F64) -> Attendance {
  if not @rng.chance(share) { return attendance }
  days = List.filled_by(@rng.between(1, 4), _ => @some_day() + @rng.below(3) * @rng.below(3))
  attendance.changes = Set.of(days).keys().sorted().map(day => HoursChange {
    day,
    hours: match @rng.below(4) {
      0 => Hours {}
      1 => attendance.hours
      else => @hours()
    },
  })

  attendance
}

// Most days are alike. A few are weekdays on which she never opens.
fn Dice.hours(edit self) -> Hours {
  usual = @times()
  var visits = List<Visit>()
  for weekday in Weekday.all {
    if not @rng.chance(if @open.weekdays.has(weekday) { 0.7 } else { 0.05 }) { continue }
    times = if @rng.chance(0.8) { usual } else { @times() }
    for (from, to) in times { visits.push(Visit { weekday, from, to }) }
  }

  Hours { visits }
}

// Returns up to three visits that don't touch, which may begin or end outside the opening hours.
fn Dice.times(edit self) -> List<(Int, Int)> {
  choices =
    List.filled_by(97, quarter => quarter).filter(it => @open.from - 3 <= it <= @open.to + 3)
  count = if @rng.chance(0.6) { 1 } else { @rng.between(2, 3) }
  ends = @rng.sample(choices, count * 2).sorted()
  List.filled_by(count, index => (ends[index * 2], ends[index * 2 + 1]))
}

// Dice for a daycare that plans a month ahead, and is open every day for two quarter hours. Those
// are enough for one milestone to free some of a family's hours, and another the rest. Its eventful
// days are counted from today.
fn Dice.for_small_month(seed: u64, eventful_offsets: [Int]) -> Dice {
  var rng = random.new(seed)
  today = any_today(edit rng)
  open = OpeningHours { weekdays: Weekday.all.filter(_ => true), from: 40, to: 42 }
  Dice { rng, today, days: 31, open, eventful_days: eventful_offsets.map(offset => today + offset) }
}

// A full daycare in which most children leave, outgrow infancy or change hours in the same eight
// days, so that several milestones often ease one full day.
pub fn busy_week(seed: u64) -> Scene {
  var dice = Dice.for_small_month(seed, [8, 9, 10, 11, 12, 13, 14, 15])
  var daycare = dice.empty_daycare(1)
  share_changing = if dice.rng.chance(0.4) { 0.0 } else { 0.7 }
  if dice.rng.chance(0.5) {
    attendance = dice.busy_changing(dice.busy_attendance(0.7, 0.2), share_changing)
    daycare.helper = Helper { name: "Rosa", attendance }
  }

  for id in 0..14 {
    attendance = dice.busy_changing(dice.busy_attendance(0.1, 0.8), share_changing)
    daycare.put_booked(dice.busy_child(id, daycare.license, attendance))
    if not model.illegal_days(daycare, dice.today).is_empty() { daycare.remove_child(id) }
  }

  for id in waiting_ids {
    daycare.put_waiting(dice.busy_child(id, daycare.license, dice.busy_attendance(0.2, 0.1)))
  }

  daycare.closures = dice.closures(planning_period(daycare, dice.today))
  Scene { daycare, today: dice.today }
}

// A daycare like the busy week's, in which children start, and hours change, around the period's
// end. She's closed for some of that, so a place may first be taken on a date past the period.
pub fn held_place(seed: u64) -> Scene {
  var dice = Dice.for_small_month(seed, [28, 30, 32, 34])
  var daycare = dice.empty_daycare(1)
  if dice.rng.chance(0.5) {
    attendance = dice.busy_changing(dice.busy_attendance(0.0, 0.2), 0.7)
    daycare.helper = Helper { name: "Rosa", attendance }
  }

  for id in 0..daycare.license.alone.children + dice.rng.below(2) {
    attendance = dice.busy_changing(dice.busy_attendance(0.6, 0.1), 0.3)
    daycare.put_booked(dice.busy_child(id, daycare.license, attendance))
  }

  for id in waiting_ids {
    daycare.put_waiting(dice.busy_child(id, daycare.license, dice.busy_attendance(0.1, 0.2)))
  }

  daycare.closures = List.filled_by(dice.rng.between(1, 3), _ => {
    first = dice.eventful_day() - dice.rng.below(7)
    Closure { first, last: first + dice.rng.below(20) }
  })

  Scene { daycare, today: dice.today }
}

// A daycare in which some weekdays are full, and each family wants from a day to three weeks.
pub fn short_stays(seed: u64) -> Scene {
  var rng = random.new(seed)
  today = day("2027-03-01")
  var daycare = small_daycare([])
  daycare.planning_months = 1

  // Two children stay for good, and fill some weekdays. A third fills more, for up to four days.
  for id in 0..2 {
    hours = short_stay(edit rng, today).hours
    daycare.put_booked(older(id, Attendance { hours, first_day: today }))
  }

  var passing = short_stay(edit rng, today)
  passing.last_day = passing.first_day + rng.below(4)
  daycare.put_booked(older(2, passing))
  for id in waiting_ids { daycare.put_waiting(older(id, short_stay(edit rng, today))) }
  daycare.closures = List.filled_by(rng.below(3), _ => {
    first = today + rng.below(28)
    Closure { first, last: first + rng.below(3) }
  })

  Scene { daycare, today }
}

// It begins within a week, and lasts from a day to three weeks.
fn short_stay(edit rng: Rng, today: Int) -> Attendance {
  hours = Hours.block(workweek.filter(_ => rng.chance(0.6)), 40, rng.between(46, 48))
  first_day = today + rng.below(7)
  Attendance { hours, first_day, last_day: first_day + rng.below(21) }
}

fn older(id: Int, attendance: Attendance) -> Child {
  Child { id, name: "Child {id}", born: day("2023-01-01"), attendance }
}

fn Dice.busy_child(edit self, id: Int, license: License, attendance: Attendance) -> Child {
  due = Date.from_day_number(
    if @rng.chance(0.6) { @eventful_day() } else { @today + @rng.between(-20, 28) }
  )
  born = due.plus_months(-license.infant_months) else panic("it's far from the year 0")
  Child { id, name: "Child {id}", born: born.day_number(), attendance }
}

fn Dice.busy_attendance(edit self, share_starting: F64, share_leaving: F64) -> Attendance {
  weekdays = @open.weekdays.filter(_ => @rng.chance(0.9))
  (from, to) = [(40, 41), (41, 42), (40, 42), (40, 42)][@rng.below(4)]
  first_day = if @rng.chance(share_starting) { @eventful_day() } else { @today }
  var attendance = Attendance { hours: Hours.block(weekdays, from, to), first_day }
  if @rng.chance(share_leaving) { attendance.last_day = max(first_day, @eventful_day()) }
  attendance
}

fn Dice.busy_changing(edit self, take attendance: Attendance, share: F64) -> Attendance {
  if not @rng.chance(share) { return attendance }
  if @rng.chance(0.6) { attendance.last_day = none }
  attendance.changes = @rng.sample(@eventful_days, @rng.between(1, 4)).sorted().map(day => {
    hours = if @rng.chance(0.4) { Hours {} } else { @busy_attendance(0.0, 0.0).hours }
    HoursChange { day, hours }
  })

  attendance
}

// If the dice stopped giving one of these, the generated tests would pass without trying it.
test "the drawn daycares have every kind of answer" {
  set_time_limit(120s)
  var seen = Map<Text, Int>()
  for seed in 0..100 {
    drawn = scene(u64(seed))
    forecast = drawn.forecast()
    for child in drawn.daycare.waiting {
      found = outlook.Outlook(forecast, child)
      answer = match (found.start, found.obstacle) {
        (some(_), none) => "at once"
        (some(_), some(:no_room(_))) => "after a wait"
        (none, some(:no_room(_))) => "never"
        (_, some(:in_closure(_))) => "closed"
        (_, some(:already_over(_))) => "already over"
        else => "no possible day"
      }

      seen.get_or_insert(answer, 0) += 1
      if found.milestones.any(it => it.kind is :changes_hours(_) | :helper_changes_hours) {
        seen.get_or_insert("let in by a change of hours", 0) += 1
      }

      for suggestion in found.suggestions {
        kind = match suggestion.kind {
          :retime(_) => "retime"
          :swap(_, _) => "swap"
          :drop(_) => "drop"
        }

        seen.get_or_insert(kind, 0) += 1
      }
    }
  }

  expect seen.size == 10 and seen.all((_, count) => count >= 5)
}
