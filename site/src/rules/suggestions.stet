// Suggests slightly different hours that would let a child start sooner. The search only proposes
// hours. Their start date always comes from `earliest_start`, so it carries an offer's promise.
import ./calendar { Day, Period, Weekday, next_date_of, weekday_of }
import ./checked_dates { first_week_past, own_hours_fit }
import ./daycare { Daycare, OpeningHours }
import ./forecast { Forecast }
import ./hours { Hours, Visit, is_tidy, quarters_per_day }
import ./license { Headcount, License }
import ./offers { earliest_start, first_possible_start, is_safe_start, wanted_start }
import ./people { Child }
import ./suggestion_kinds {
  Retiming, SuggestionKind, gives, is_small, is_small_move, lists_the_moves,
}

// A drop-off or a pick-up is moved by an hour at most.
const max_quarters_moved = 4

// No family would change its hours for good just to start a few days sooner.
const min_days_gained = 7

// Giving up a day is only suggested for a child who'd come on at least this many.
const min_days_to_drop_one = 3

// `child` has the suggested hours.
pub data Suggestion { kind: SuggestionKind, child: Child, start: Day }

// Hours that the search would like to suggest, before they've been given a start.
data Proposal { kind: SuggestionKind, hours: Hours }

// This is the promise that a suggestion makes to the family of `asking`.
pub spec fn is_fair(forecast: Forecast, asking: Child, found: Suggestion, to_beat: Day?) -> Bool {
  (asked, offered) = (asking.attendance.hours, found.child.attendance.hours)
  found.child == asking.with_hours(offered)
    and gives(found.kind, asked, offered)
    and is_small(found.kind, asked, offered, forecast.daycare.open)
    and earliest_start(forecast, found.child) == found.start
    and (if to_beat is some(day) { found.start + 7 <= day })
    and if found.kind is :swap(_, to) { has_place_on(forecast.daycare, found, to) }
}

// Whether a family would really come on a weekday, and find room, between their start and last day.
spec fn has_place_on(daycare: Daycare, found: Suggestion, weekday: Weekday) -> Bool {
  any day: Day {
    found.start <= day <= (found.child.attendance.last_day else day)
      and weekday_of(day) == weekday
      and not daycare.is_closed(day)
      and own_hours_fit(daycare, found.child, day)
  }
}

spec fn is_sound(proposal: Proposal, asked: Hours, open: OpeningHours) -> Bool {
  gives(proposal.kind, asked, proposal.hours)
    and is_small(proposal.kind, asked, proposal.hours, open)
}

// Returns the suggestions, from the smallest to the largest. `asked_start` is the
// earliest start with the hours that were asked for.
pub fn suggestions(forecast: Forecast, child: Child, asked_start: Day?) -> List<Suggestion> {
  claim every found in result { is_safe_start(forecast, found.child, found.start) }
  claim every found in result { is_fair(forecast, child, found, asked_start) }

  var found = List<Suggestion>()
  soonest = wanted_start(child, forecast.period) else return found
  if not is_worthwhile(soonest, asked_start) { return found }

  // Moving the times further is only suggested if it does better than moving them less.
  room = LastingRoom(forecast, child)
  for reach in 1..=max_quarters_moved {
    to_beat = found.last()?.start else asked_start
    proposal = retimed(forecast, child, room, reach) else continue
    if best_of(forecast, child, [proposal], to_beat) is some(best) { found.push(best) }
  }

  swaps = day_swaps(child.attendance.hours, forecast.daycare.open)
  if best_of(forecast, child, swaps, asked_start) is some(best) { found.push(best) }
  drops = day_drops(child.attendance.hours)
  if best_of(forecast, child, drops, asked_start) is some(best) { found.push(best) }
  found
}

fn is_worthwhile(start: Day, to_beat: Day?) -> Bool {
  start + min_days_gained <= (to_beat else return true)
}

fn best_of(forecast: Forecast, child: Child, proposals: [Proposal], to_beat: Day?) -> Suggestion? {
  proved require every proposal in proposals {
    is_sound(proposal, child.attendance.hours, forecast.daycare.open)
  }

  claim if result is some(best) { is_safe_start(forecast, best.child, best.start) }
  claim if result is some(best) { is_fair(forecast, child, best, to_beat) }

  var best: Suggestion? = none
  for proposal in proposals {
    adjusted = child.with_hours(proposal.hours)
    start = earliest_start(forecast, adjusted) else continue
    if not is_worthwhile(start, to_beat) { continue }
    if proposal.kind is :swap(_, to) and not would_come(forecast, adjusted, start, to) { continue }
    if best is some(rival) and rival.start <= start { continue }
    best = Suggestion { kind: proposal.kind, child: adjusted, start }
  }

  best
}

// A weekday that only comes round after a child's last day is never checked, so it may be full.
fn would_come(forecast: Forecast, child: Child, start: Day, weekday: Weekday) -> Bool {
  not child.attendance.has_ended_by(forecast.daycare.next_open(next_date_of(weekday, start)))
}

fn day_swaps(hours: Hours, open: OpeningHours) -> List<Proposal> {
  claim every proposal in result { is_sound(proposal, hours, open) }

  unused = open.weekdays.filter(weekday => not hours.has_day(weekday))
  hours.weekdays().flat_map(from => unused.map(to => Proposal {
    kind: :swap(from, to),
    hours: Hours.matching(
      (weekday, quarter) => weekday != from
        and hours.has(if weekday == to { from } else { weekday }, quarter)
    ),
  }))
}

fn day_drops(hours: Hours) -> List<Proposal> {
  claim every open: OpeningHours {
    every proposal in result { is_sound(proposal, hours, open) }
  }

  weekdays = hours.weekdays()
  if weekdays.size < min_days_to_drop_one { return [] }
  weekdays
    .map(dropped => Proposal { kind: :drop(dropped), hours: hours.without_day(dropped) })
    .filter(proposal => proposal.hours.size() * 2 >= hours.size())
}

// For each quarter hour of the week, the day from which it always has room for a certain child.
type LastingRoom { days: List<Day> }

fn slot_of(weekday: Weekday, quarter: Int) -> Int { Int(weekday) * quarters_per_day + quarter }

// Goes by the whole dates that are checked for everyone.
fn LastingRoom.new(forecast: Forecast, child: Child) -> LastingRoom {
  var room = LastingRoom { days: List.filled(7 * quarters_per_day, forecast.period.first) }
  for day in forecast.dates {
    if forecast.is_over(day) { room.days.fill(day + 1) }
    if forecast.is_closed(day) { continue }
    room.rule_out_full_times(
      forecast.daycare.license,
      child,
      day,
      quarter => forecast.headcount(day, quarter),
    )
  }

  room
}

// Adds the dates past the period on which this start needs room in the child's own hours.
fn LastingRoom.for_start(
  self,
  daycare: Daycare,
  child: Child,
  start: Day,
  period: Period,
) -> LastingRoom {
  var room = copy self
  for day in first_week_past(daycare, start, period) {
    room.rule_out_full_times(
      daycare.license,
      child,
      day,
      quarter => daycare.headcount(day, quarter),
    )
  }

  room
}

// A quarter hour that has no room for the child on a date is only usable from the day after.
fn LastingRoom.rule_out_full_times(
  edit self,
  license: License,
  child: Child,
  day: Day,
  count_at: pure fn(Int) -> Headcount,
) {
  if child.attendance.has_ended_by(day) { return }
  (weekday, is_infant) = (weekday_of(day), license.is_infant(child, day))
  for quarter in 0..quarters_per_day {
    if not license.has_room(count_at(quarter), is_infant) {
      @days[slot_of(weekday, quarter)] = day + 1
    }
  }
}

fn LastingRoom.day_for(self, visit: Visit) -> Day {
  slots = @days[slot_of(visit.weekday, visit.from)..slot_of(visit.weekday, visit.to)]
  slots.max() else panic("a visit is never empty")
}

// Finds the soonest start within `reach` quarter hours of the times that were asked for.
fn retimed(forecast: Forecast, child: Child, room: LastingRoom, reach: Int) -> Proposal? {
  proved require 0 <= reach <= max_quarters_moved
  claim if result is some(proposal) {
    is_sound(proposal, child.attendance.hours, forecast.daycare.open)
  }

  // More times become possible only on a day when one of them opens.
  (asked, open) = (child.attendance.hours, forecast.daycare.open)
  nearby = asked.visits.flat_map(visit => nearby_visits(visit, reach, open))
  for day in Set.of(nearby.map(visit => room.day_for(visit))).keys().sorted() {
    start = try first_possible_start(forecast, child, day)
    usable = room.for_start(forecast.daycare, child, start, forecast.period)
    if retimed_for(start, asked, open, usable, reach) is some(proposal) { return proposal }
  }

  none
}

// Moves each visit in turn as little as this start needs. Visits are kept apart, since two that met
// would be booked as one, which isn't what the family was told.
fn retimed_for(
  start: Day,
  asked: Hours,
  open: OpeningHours,
  room: LastingRoom,
  reach: Int,
) -> Proposal? {
  proved require 0 <= reach <= max_quarters_moved
  claim if result is some(proposal) { is_sound(proposal, asked, open) }

  // Going backward leaves each visit only those times that the later ones can make way for.
  visits = asked.visits
  var choices = List.filled(visits.size, List<Visit>())
  for index in reverse 0..visits.size {
    invariant choices.size == visits.size and every at, times in choices {
      every visit in times { is_small_move(visits[at], visit, open) }
    }

    var usable = nearby_visits(visits[index], reach, open).filter(it => room.day_for(it) <= start)
    if choices.get(index + 1) is some(next) {
      usable.retain(it => next.any(other => it.is_before(other)))
    }

    if usable.is_empty() { return none }
    choices[index] = usable
  }

  var retimings = List<Retiming>(), hours = Hours {}
  for index, visit in visits {
    invariant lists_the_moves(retimings, visits[..index], hours.visits) and is_tidy(hours.visits)
    invariant every told in retimings { is_small_move(told.asked, told.offered, open) }

    offered = choices[index].first_where(it => hours.visits.all(done => done.is_before(it)))
      else panic("the visit before this one left room for it")
    if offered != visit { retimings.push(Retiming { asked: visit, offered }) }
    hours.visits.push(offered)
  }

  Proposal { kind: :retime(retimings), hours }
}

// Returns the visits that could stand in for this one, nearest first. None is longer than it, or
// under half as long, or moves into a time outside the opening hours.
fn nearby_visits(asked: Visit, reach: Int, open: OpeningHours) -> List<Visit> {
  proved require 0 <= reach <= max_quarters_moved
  claim every visit in result { is_small_move(asked, visit, open) }

  var visits = List<Visit>()
  for from in max(asked.from - reach, 0)..=asked.from + reach {
    invariant every visit in visits { is_small_move(asked, visit, open) }

    for to in asked.to - reach..=min(asked.to + reach, quarters_per_day) {
      size = to - from
      if not (size <= asked.size() <= size * 2) { continue }
      visit = Visit { weekday: asked.weekday, from, to }
      if adds_only_open_time(visit, asked, open) { visits.push(visit) }
    }
  }

  visits.sorted_by(visit => (visit.from - asked.from).abs() + (visit.to - asked.to).abs())
}

fn adds_only_open_time(visit: Visit, asked: Visit, open: OpeningHours) -> Bool {
  claim result == every quarter in visit.from..visit.to {
    asked.has(visit.weekday, quarter) or open.has(visit.weekday, quarter)
  }

  for quarter in visit.from..visit.to {
    if not asked.has(visit.weekday, quarter) and not open.has(visit.weekday, quarter) {
      return false
    }
  }

  true
}
