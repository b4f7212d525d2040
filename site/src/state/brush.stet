// Whose hours are being painted, and the stroke that's under way.
import ../rules/calendar { Weekday }
import ../rules/daycare { Daycare }
import ../rules/roster { PersonId }
import ../rules/stroke { Cell, Stroke }
import ./store

data Drag { pointer: Int, person: PersonId, stroke: Stroke }

var picked: PersonId? = none
var drag: Drag? = none

// The grid draws this, so that it follows a stroke which is only saved when it ends.
pub live preview = if @drag is some(drag) {
  painted(store.daycare, drag, store.frame.weekdays)
} else {
  store.daycare
}

live everyone = roster.everyone(@preview)
pub live person = @everyone.first_where(it => it.id() == @picked) else @everyone.first()

pub fn pick(id: PersonId) { @picked = id }

pub fn is_picked(id: PersonId) -> Bool { @person?.id() == id }

pub fn press(pointer: Int, cell: Cell) {
  id = @person?.id() else return
  if @drag is some(drag) and drag.pointer != pointer { return }
  @drag = Drag { pointer, person: id, stroke: Stroke { anchor: cell, tip: cell } }
}

pub fn move(pointer: Int, cell: Cell) {
  if @drag is some(drag) and drag.pointer == pointer and drag.stroke.tip != cell {
    @drag = Drag { ..drag, stroke: Stroke { ..drag.stroke, tip: cell } }
  }
}

pub fn release(pointer: Int) {
  finished = @drag else return
  if finished.pointer != pointer { return }
  shown = store.frame.weekdays
  store.change(it => it = painted(it, finished, shown))
  @drag = none
}

pub fn cancel() { @drag = none }

fn painted(take daycare: Daycare, drag: Drag, shown: [Weekday]) -> Daycare {
  roster.change_hours(edit daycare, drag.person, hours => drag.stroke.applied_to(hours, shown))
  daycare
}
