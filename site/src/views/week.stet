// The grid of one week, with a row for each day.
import ../rules/calendar { Day, weekday_of }
import ../rules/grid { Stretch }
import ../state/brush
import ../state/store
import ./lane { Lane }
import ./places { Legend, NoPlaces, Places }
import ./set_picker { SetPicker }
import ./span { TimeSpan }
import ./words

pub view WeekGrid(monday: Day) {
  live days = store.frame.weekdays.map(weekday => monday + Int(weekday))
  live stretches = @days.map(day => grid.stretches(brush.preview, day, store.frame))
  live tallest = @stretches.flat_map(all => all.map(stretch => stretch.places().size)).max() else 0

  <div
    class="week"
    style.--rows={max(@tallest, 1)}
    style.--most-allowed={store.daycare.license.with_helper.children}
  >
    if brush.person is some(person) and person is not :waiting(_) {
      <SetPicker person={person}/>
    }
    <HourMarks/>
    <div
      id="days"
      style.height={if brush.held_height is some(height) { "{height}px" } else { "auto" }}
    >
      for index, day in @days key index { <DayRow day={day} stretches={@stretches[index]}/> }
    </div>
  </div>
  <Legend/>
  <p class="hint">
    "Each brick is one place for a quarter hour. Drag along a strip to paint, and then down to cover more days. "
    "Drag inside painted hours to erase."
    if brush.person?.attendance().changes.is_empty() == false {
      " On a day that has other hours, the set that you’re painting is dashed, under them."
    }
  </p>
}

view HourMarks() {
  live step = if store.frame.to - store.frame.from > 56 { 8 } else { 4 }

  <div class="hour-marks" aria-hidden="true">
    for quarter in store.frame.from..store.frame.to by @step {
      <TimeSpan from={quarter} to={quarter + 4} class="hour">{words.time(quarter)}</TimeSpan>
    }
  </div>
}

view DayRow(day: Day, stretches: [Stretch]) {
  live weekday = weekday_of(day)
  live is_over = stretches.any(stretch => not store.daycare.license.allows(stretch.count))

  <div
    class="day {@weekday.name}"
    class.outside={not store.forecast.has(day)}
    role="group"
    aria-label={@weekday.long}
  >
    <div class="day-name">
      <h3>{@weekday.short} " " <span>{words.short_date(day)}</span></h3>
      if day == store.today { <small class="primary">"Today"</small> }
      for index, milestone in store.upcoming.filter(it => it.day == day) key index {
        <small class="primary milestone">{words.milestone(milestone, store.daycare.license)}</small>
      }
      if @is_over { <small class="danger">"Over a limit"</small> }
    </div>
    <div class="track">
      if store.daycare.is_closed(day) {
        <NoPlaces/>
      } else {
        <Places weekday={@weekday} stretches={stretches}/>
      }
      if brush.person is some(person) { <Lane person={person} day={day}/> }
    </div>
  </div>
}
