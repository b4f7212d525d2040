// Whose hours are being painted, and the stroke that's under way.
import ../rules/calendar { Weekday }
import ../rules/daycare { Daycare }
import ../rules/hour_sets { SetId, dates_of, hours_of, set_on }
import ../rules/roster { Person, PersonId }
import ../rules/stroke { Cell, Stroke }
import ./shown_week
import ./store

// A finger that has moved fewer pixels than this hasn't set off in any direction.
const tap_reach = 10.0

// `landing` is where in the window a finger came down, until it has set off.
data Drag {
  pointer: Int,
  person: PersonId,
  set: SetId,
  stroke: Stroke,
  landing: (F64, F64)?,
  grid_height: F64,
}

data Choice { person: PersonId, set: SetId }

var picked: PersonId? = none
var choice: Choice? = none
var drag: Drag? = none

pub live is_painting = @drag is not none

// The grid keeps the height that it had when a stroke began, so no row moves under the pointer.
pub live held_height = @drag?.grid_height

// The grid draws this, so that it follows a stroke which is only saved when it ends.
pub live preview = if @drag is some(drag) {
  painted(store.daycare, drag, store.frame.weekdays)
} else {
  store.daycare
}

live everyone = roster.everyone(@preview)
pub live person = @everyone.first_where(it => it.id() == @picked) else @everyone.first()

// Until she chooses a set of hours, it's the one with which the shown week begins.
pub live set = if @person is some(person) { set_for(person, @choice) } else { SetId.first }

fn set_for(person: Person, choice: Choice?) -> SetId {
  attendance = person.attendance()
  if choice is some(it) and it.person == person.id() and hours_of(attendance, it.set) is not none {
    return it.set
  }

  day = max(max(shown_week.monday, store.today), attendance.first_day)
  set_on(attendance, min(day, attendance.last_day else day))
}

pub fn pick(id: PersonId) {
  if not is_picked(id) { @choice = none }
  @picked = id
}

// Puts the brush on one of the picked person's sets, and shows a week in which that counts.
pub fn choose(chosen: SetId) {
  whose = @person else return
  @choice = Choice { person: whose.id(), set: chosen }
  dates = dates_of(whose.attendance(), chosen) else return
  monday = shown_week.monday
  if dates.first > monday + 6 or (dates.last else monday) < monday { shown_week.show(dates.first) }
}

pub fn is_picked(id: PersonId) -> Bool { @person?.id() == id }

pub fn press(event: PointerEvent, cell: Cell, grid_height: F64) {
  id = @person?.id() else return
  if @drag is some(drag) and drag.pointer != event.id { return }
  @drag = Drag {
    pointer: event.id,
    person: id,
    set: @set,
    stroke: Stroke { anchor: cell, tip: cell },
    landing: if event.touch { (event.client_x, event.client_y) } else { none },
    grid_height,
  }
}

// A finger that sets off up or down is scrolling. The browser cancels it too, but only after it has
// gone further, by which time it may have crossed into another day.
pub fn move(event: PointerEvent, cell: Cell) {
  var moved = @drag else return
  if moved.pointer != event.id { return }
  moved.stroke.tip = cell
  if moved.landing is some((x, y)) {
    (across, down) = ((event.client_x - x).abs(), (event.client_y - y).abs())
    if max(across, down) < tap_reach {
      moved.stroke.tip.weekday = moved.stroke.anchor.weekday
    } else if across > down {
      moved.landing = none
    } else {
      return cancel()
    }
  }

  if @drag != moved { @drag = moved }
}

pub fn release(pointer: Int) {
  finished = @drag else return
  if finished.pointer != pointer { return }
  shown = store.frame.weekdays
  store.change(it => it = painted(it, finished, shown))
  @drag = none
}

pub fn cancel() { @drag = none }

fn painted(take daycare: Daycare, drag: Drag, shown: [Weekday]) -> Daycare {
  roster.repaint(edit daycare, drag.person, drag.set, hours => drag.stroke.applied_to(hours, shown))
  daycare
}
