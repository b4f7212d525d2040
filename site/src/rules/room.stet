// Sums up each day of the planning period by who else could come for the whole of it.
import ./calendar { Day, weekday_of }
import ./daycare { Daycare }
import ./forecast { Forecast }
import ./hours { quarters_per_day }

// `blank` is for a weekday on which she never opens, and a day outside the period.
pub type Room = blank | in_closure | for_any | for_older | full | over

spec fn takes_all_day(daycare: Daycare, day: Day, for_infant: Bool) -> Bool {
  every quarter in daycare.open.from..daycare.open.to {
    daycare.license.has_room(daycare.headcount(day, quarter), for_infant)
  }
}

pub fn room_on(forecast: Forecast, day: Day) -> Room {
  spec daycare = forecast.daycare
  spec is_planned = forecast.period.first <= day <= forecast.period.last
  spec is_open = is_planned and daycare.open.weekdays.has(weekday_of(day))
  claim (result == :over)
    == (is_planned and any quarter in 0..quarters_per_day {
      not daycare.license.allows(daycare.headcount(day, quarter))
    })

  claim result == :over
    or result
      == if is_planned and daycare.is_closed(day) {
        :in_closure
      } else if not is_open {
        :blank
      } else if takes_all_day(daycare, day, true) {
        :for_any
      } else if takes_all_day(daycare, day, false) {
        :for_older
      } else {
        :full
      }

  if not forecast.period.has(day) { return :blank }
  if forecast.is_closed(day) { return :in_closure }
  if forecast.is_over(day) { return :over }
  if not forecast.daycare.open.weekdays.has(weekday_of(day)) { return :blank }
  if has_room_all_day(forecast, day, true) { return :for_any }
  if has_room_all_day(forecast, day, false) { :for_older } else { :full }
}

fn has_room_all_day(forecast: Forecast, day: Day, for_infant: Bool) -> Bool {
  open = forecast.daycare.open
  for quarter in open.from..open.to {
    if not forecast.has_room(day, quarter, for_infant) { return false }
  }

  true
}
