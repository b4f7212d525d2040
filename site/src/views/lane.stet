// The strip under each day's places, in which one person's hours are painted.
import page
import ../rules/breaches
import ../rules/calendar { Day, weekday_of }
import ../rules/hour_sets { hours_of, set_on }
import ../rules/hours { Visit }
import ../rules/roster { Person }
import ../rules/stroke { Cell }
import ../state/brush
import ../state/store
import ./span { TimeSpan }
import ./words

// On a day that has another set of hours than the brush's, the lane is split to show both.
pub view Lane(person: Person, day: Day) {
  live attendance = person.attendance()
  live is_in_stay = person is not :waiting(_) and @attendance.covers(day)
  live is_counted = @is_in_stay and not store.daycare.is_closed(day)
  live is_split = @is_in_stay and set_on(@attendance, day) != brush.set
  live painted = hours_of(@attendance, brush.set)?.visits_on(weekday_of(day)) else []
  live visits = if @is_split {
    @attendance.hours_on(day).visits_on(weekday_of(day))
  } else {
    @painted
  }

  <div
    class="lane {color_of(person, day)}"
    class.split-lane={@is_split}
    style.--hours={(store.frame.to - store.frame.from) / 4}
    on.pointerdown={
      if event.button == 0 { brush.press(event, cell_under(event), grid_box().height) }
    }
    on.pointermove={brush.move(event, cell_under(event))}
    on.pointerup={brush.release(event.id)}
    on.pointercancel={brush.cancel()}
  >
    if @is_split {
      dates = words.set_dates(@attendance, brush.set)
      if @painted.is_empty() { <span class="prompt">"Drag here to paint · {dates}"</span> }
      for index, visit in @painted key index {
        <TimeSpan from={visit.from} to={visit.to} class="other-visit uncounted">
          <span>"{words.times(visit.from, visit.to)} · {dates}"</span>
        </TimeSpan>
      }
    } else if @visits.is_empty() {
      <span class="prompt">"Drag here to paint {person.name()}’s hours"</span>
    }
    for index, visit in @visits key index {
      <TimeSpan from={visit.from} to={visit.to} class="visit" class.uncounted={not @is_counted}>
        <span>{words.times(visit.from, visit.to)} " · " <b>{person.name()}</b></span>
      </TimeSpan>
    }
    for clash in clashes(person, day) key clash.from {
      <TimeSpan
        from={clash.from}
        to={clash.to}
        class="clash"
        role="img"
        aria-label="No room {words.times(clash.from, clash.to)}"
      />
    }
  </div>
}

pub fn color_of(person: Person, day: Day) -> Literal {
  match person {
    :helper(_) => "helper"
    :booked(child) | :waiting(child) => store.daycare.license.age_group(child, day).name
  }
}

// Returns the parts of a waiting child's day for which there's no room.
fn clashes(person: Person, day: Day) -> List<Visit> {
  :waiting(child) = person else return []
  if not store.forecast.has(day) or store.daycare.is_closed(day) { return [] }
  breaches.breach_with(store.forecast, child, day).hours.shared_with(child.attendance.hours).visits
}

fn grid_box() -> page.Rect { page.rect("#days") else panic("a lane is inside the grid") }

// A drag keeps reporting to the lane that it began in, so the day comes from the whole grid's box.
fn cell_under(event: PointerEvent) -> Cell {
  (frame, days) = (store.frame, grid_box())
  row = (event.client_y - days.y) / days.height * F64(frame.weekdays.size)
  column = event.x / event.width * F64(frame.to - frame.from)
  Cell {
    weekday: frame.weekdays[row.floor().to_int_clamped(0, frame.weekdays.size - 1)],
    quarter: frame.from + column.floor().to_int_clamped(0, frame.to - frame.from - 1),
  }
}
