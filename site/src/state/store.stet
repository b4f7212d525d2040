// The daycare, which is saved in the browser, and what follows from it.
import locale
import storage
import ../rules/calendar { EnteredDay }
import ../rules/example { example_daycare }
import ../rules/forecast { Forecast }
import ../rules/grid
import ../rules/milestones { milestones_in }

pub var today = local_today()

live saved = storage.slot("daycare", example_daycare(@today))

pub live daycare = @saved.value
pub live period = @daycare.period_from(@today)
pub live forecast = Forecast(@daycare, @period)
pub live upcoming = milestones_in(@forecast)
pub live frame = grid.frame_of(@daycare)

fn local_today() -> EnteredDay {
  date = locale.local_date(Clock.now()) else panic("the browser knows its own time zone")
  date.day_number()
}

// A page that's left open overnight mustn't offer a start that has already gone by.
task follow_the_date {
  loop {
    await sleep(1m)
    if local_today() != @today { @today = local_today() }
  }
}
