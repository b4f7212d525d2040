// Sums up each week of the planning period.
import ./calendar { Day, weekday_of }
import ./forecast { Forecast }

// These count the quarter hours in which the daycare is open, and those of them that have room.
pub data WeekSummary {
  key monday: Day,
  open: Int = 0,
  with_room: Int = 0,
  with_infant_room: Int = 0,
  is_over: Bool = false,
}

pub fn summaries(forecast: Forecast) -> List<WeekSummary> {
  forecast.period.mondays().map(monday => summarize(forecast, monday))
}

fn summarize(forecast: Forecast, monday: Day) -> WeekSummary {
  open = forecast.daycare.open
  var week = WeekSummary { monday }
  for day in max(monday, forecast.period.first)..=min(monday + 6, forecast.period.last) {
    if forecast.is_over(day) { week.is_over = true }
    if not open.weekdays.has(weekday_of(day)) { continue }
    for quarter in open.from..open.to {
      week.open += 1
      if forecast.has_room(day, quarter, false) { week.with_room += 1 }
      if forecast.has_room(day, quarter, true) { week.with_infant_room += 1 }
    }
  }

  week
}
