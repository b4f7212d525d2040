// The daycare, which is saved in the browser, and what follows from it.
import locale
import storage
import extra/undo { History }
import ../rules/calendar { EnteredDay }
import ../rules/checked_dates { planning_period }
import ../rules/daycare { Daycare }
import ../rules/example { example_daycare }
import ../rules/forecast { Forecast }
import ../rules/grid
import ../rules/milestones { milestones_in }

pub var today = local_today()

var history = History<Daycare>.new(max_steps: 200)

// Undoing past another tab's change would erase that tab's work.
live saved = storage.slot("daycare", example_daycare(@today), on.outside_change: @history.clear())

pub live daycare = @saved.value
pub live is_unreadable = @saved.is_unreadable
pub live period = planning_period(@daycare, @today)
pub live forecast = Forecast(@daycare, @period)
pub live upcoming = milestones_in(@daycare, @period)
pub live frame = grid.frame_of(@daycare)
pub live can_undo = @history.can_undo()
pub live can_redo = @history.can_redo()

// Every change goes through here, and is one step for Undo.
pub fn change<R: Owned, E>(make_change: pure fn(edit Daycare) -> R fails E) -> R fails E {
  (before, outcome) = @saved.change(it => {
    unchanged = copy it
    (unchanged, make_change(edit it))
  })

  if before != @saved.value { @history.record(before) }
  outcome
}

pub fn undo() {
  var restored = copy @saved.value
  if @history.undo(edit restored) { @saved.set(restored) }
}

pub fn redo() {
  var restored = copy @saved.value
  if @history.redo(edit restored) { @saved.set(restored) }
}

fn local_today() -> EnteredDay {
  date = locale.local_date(Clock.now()) else panic("the browser knows its own time zone")
  date.day_number()
}

// A page that's left open overnight mustn't offer a start that has already gone by.
task follow_the_date {
  loop {
    await sleep(1m)
    if local_today() != @today { @today = local_today() }
  }
}
