// Sums up each day of the planning period by who else could come for the whole of it.
import ./calendar { Day, weekday_of }
import ./forecast { Forecast }

pub type Room = closed | for_any | for_older | full | over

pub fn room_on(forecast: Forecast, day: Day) -> Room {
  if not forecast.period.has(day) { return :closed }
  if forecast.is_over(day) { return :over }
  if not forecast.daycare.open.weekdays.has(weekday_of(day)) { return :closed }
  if has_room_all_day(forecast, day, true) { return :for_any }
  if has_room_all_day(forecast, day, false) { :for_older } else { :full }
}

fn has_room_all_day(forecast: Forecast, day: Day, for_infant: Bool) -> Bool {
  open = forecast.daycare.open
  for quarter in open.from..open.to {
    if not forecast.has_room(day, quarter, for_infant) { return false }
  }

  true
}
