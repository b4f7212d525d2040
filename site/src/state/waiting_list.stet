// The offers for the waiting list, and booking one.
import widgets/dialog
import widgets/toasts
import ../rules/calendar { Day }
import ../rules/hours { Hours }
import ../rules/offers
import ../rules/outlook { Outlook, Setback }
import ../rules/people { Child }
import ../views/words
import ./brush
import ./shown_week
import ./store

pub live outlooks = store.daycare.waiting.map(child => Outlook(store.forecast, child))

// On the day `moves_up`, the child goes from `hours` to those that they asked for.
pub action book(child: Child, hours: Hours, start: Day, moves_up: Day? = none) {
  skip if running

  question = "Book {child.name} from {words.full_date(start)}?"
  effects = outlook.setbacks(store.forecast, child, hours, start, moves_up: moves_up).map(describe)
  closed = offers.closed_hours(store.daycare.open, child, hours, moves_up)
  last_lines = effects.map(it => "\n{it}").join("")
  detail = if moves_up is some(day) {
    later = words.booked_hours(child.attendance.hours, closed)
    in_two_sets(words.full_date(start), words.hours(hours), words.full_date(day), later, last_lines)
  } else {
    words.booked_hours(hours, closed) + last_lines
  }

  if not await dialog.confirm(question, detail: detail, accept: "Book the place") { return }

  today = store.today
  if store.change(
    it => offers.accept(edit it, child, hours, start, today, warned_of: closed, moves_up: moves_up)
  ) {
    brush.pick(:child(child.id))
    shown_week.show(start)
    toasts.show("{child.name} starts on {words.full_date(start)}.", kind: :success)
  } else {
    toasts.show("Things have changed since that offer, so it wasn’t booked.", kind: :error)
  }
}

fn in_two_sets(start: Str, first: Str, moves_up: Str, later: Str, last_lines: Str) -> Text {
  claim result.contains(first) and result.contains(later)

  (opening, middle) = ("From {start}: ", ".\nFrom {moves_up}: ")
  text = opening + first + middle + later + last_lines
  proof appears_at_starts_with(text, first, opening.size)
  proof appears_at_starts_with(text, later, opening.size + first.size + middle.size)
  text
}

fn describe(setback: Setback) -> Text {
  later = setback.becomes else return "{setback.name} would no longer have a place."
  "{setback.name}’s earliest start would move from {words.date(setback.was)} to {words.date(later)}."
}
