// Which week the grid shows.
import ../rules/calendar { Day, monday_of }
import ./brush
import ./store

var chosen_day: Day = store.today
pub var is_rolling = false

pub live first_monday = monday_of(store.period.first)
pub live count = store.period.mondays().size

// The period can shrink, or move on overnight, so the choice is kept inside it here. A date past it
// is shown only if it's checked, as a warning's may be.
pub live monday = if store.forecast.has(@chosen_day) {
  monday_of(@chosen_day)
} else {
  monday_of(@chosen_day.clamp(store.period.first, store.period.last))
}

pub live index = (@monday - @first_monday) / 7

pub fn show(day: Day) {
  @is_rolling = false
  @chosen_day = day
}

// This is for the buttons that may be far from the grid.
pub fn reveal_day(day: Day) {
  show(day)
  Window.scroll_into_view("days")
}

pub fn toggle_rolling() {
  if not @is_rolling and @index >= @count - 1 { @chosen_day = store.today }
  @is_rolling = not @is_rolling
}

// It waits for a stroke to end, since another week may be laid out differently.
task roll {
  run while @is_rolling and not brush.is_painting

  while @index < @count - 1 {
    is_eventful = store.upcoming.any(it => monday_of(it.day) == @monday)
    await sleep(if is_eventful { 1200ms } else { 200ms })
    @chosen_day = @monday + 7
  }

  @is_rolling = false
}

// Returns how far across a timeline of whole weeks a day begins, in percent.
pub fn percent_at(day: Day) -> F64 { F64(day - @first_monday) * 100.0 / F64(@count * 7) }
