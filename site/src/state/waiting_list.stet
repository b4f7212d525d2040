// The offers for the waiting list, and booking one.
import widgets/dialog
import widgets/toasts
import ../rules/booking
import ../rules/calendar { Day }
import ../rules/hours { Hours }
import ../rules/outlook { Outlook }
import ../rules/people { Child }
import ../views/offer_words
import ./brush
import ./shown_week
import ./store

pub live outlooks = store.daycare.waiting.map(child => Outlook(store.forecast, child))

// On the day `moves_up`, the child goes from `hours` to those that they asked for.
pub action book(child: Child, hours: Hours, start: Day, moves_up: Day? = none) {
  skip if running

  setbacks = booking.setbacks(store.forecast, child, hours, start, moves_up: moves_up)
  outside = booking.outside_hours(store.daycare.open, child, hours, moves_up)
  question = offer_words.booking_question(child, start)
  detail = offer_words.booking_detail(child, hours, start, moves_up, outside, setbacks)
  if not await dialog.confirm(question, detail: detail, accept: "Book the place") { return }

  today = store.today
  if store.change(
    it => booking.accept(
      edit it,
      child,
      hours,
      start,
      today,
      warned_of: outside,
      moves_up: moves_up,
    )
  ) {
    brush.pick(:child(child.id))
    shown_week.show(start)
    toasts.show(offer_words.booked(child, start), kind: :success)
  } else {
    toasts.show(offer_words.not_booked, kind: :error)
  }
}
