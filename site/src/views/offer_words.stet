// The sentences that explain an offer, and those that ask whether to book it.
import ../rules/booking { Setback }
import ../rules/breaches { Breach }
import ../rules/calendar { Day }
import ../rules/forecast { Forecast }
import ../rules/hours { Hours }
import ../rules/offers { leaves_early_in }
import ../rules/outlook { Outlook }
import ../rules/people { Child }
import ../rules/suggestion_kinds { Retiming }
import ../rules/suggestions { Suggestion }
import ../state/store
import ./words

pub const last_days = "only for the last days that they asked for"

pub fn request(child: Child) -> Text {
  attendance = child.attendance
  var text = if attendance.hours.is_empty() {
    "Wants a place"
  } else {
    "Wants {words.hours(attendance.hours)}"
  }

  if attendance.first_day > store.today { text.add(" from {words.date(attendance.first_day)}") }
  if attendance.last_day is some(last) { text.add(" until {words.date(last)}") }
  text
}

pub fn reason(outlook: Outlook, forecast: Forecast) -> Text {
  obstacle = outlook.obstacle else return "There’s room as soon as they want it."
  match obstacle {
    :no_hours => "Paint the hours that they want in the week’s grid."
    :no_day_left =>
      "No day that they could come is left by their last day. Check their dates and hours."
    :outside_period =>
      "Their dates fall outside your planning period, or too near its end to check a whole week."
    :in_closure(_) if outlook.start is none => if leaves_early_in(outlook.child, forecast.period) {
      "You’re closed on every day that they could start."
    } else {
      "You’re closed on every day in your planning period that they could start."
    }
    :in_closure(day) =>
      "They wait only because you’re closed on {words.full_date(day)}, when they’d have started."
    :already_over(breach) => "Your booked children are over {words.limit(breach)} as late as {words.breach_time(breach)}. Fix that first."
    :no_room(breach) => "{what_makes_room(outlook, breach, forecast)} {outlook.child.name} would put you over {words.limit(breach)} as late as {words.breach_time(breach)}."
  }
}

fn what_makes_room(outlook: Outlook, breach: Breach, forecast: Forecast) -> Text {
  if outlook.start is none { return why_never(outlook.child, breach, forecast) }

  license = forecast.daycare.license
  phrases: List<Text> = outlook.causes(forecast.daycare).map(cause => match cause {
    :milestone(it) => "when {words.milestone(it, license)} on {words.short_date(it.day)}"
    :short_stay => last_days
  })

  "Room opens {phrases.join(" and ")}."
}

// A place may look free for months, so it's worth saying who it's being held for.
fn why_never(asking: Child, breach: Breach, forecast: Forecast) -> Text {
  holders = forecast.daycare.booked
    .filter(child => breach.involves(child, forecast.daycare.license))
    .filter_map(child => {
      day = try breach.held_from(child, forecast.period.first)
      some(" {child.name}’s is held from {words.date(day)}.")
    })

  verdict = if leaves_early_in(asking, forecast.period) {
    "No place opens that lasts to their last day."
  } else {
    "No lasting place opens in your planning period."
  }

  "{verdict}{holders.join("")}"
}

// Returns the words that follow "if they".
pub fn condition(suggestion: Suggestion) -> Text {
  match suggestion.kind {
    :swap(from, to) => "come on {to.long} instead of {from.long}"
    :drop(weekday) => "do without {weekday.long}"
    :retime(retimings) => {
      hours = suggestion.child.attendance.hours
      groups = words.by_weekdays(retimings.map(it => (it.asked.weekday, new_times(it, hours))))
      groups.map(((days, times)) => "{times} on {days}").join(", and ")
    }
  }
}

fn new_times(retiming: Retiming, hours: Hours) -> Text {
  (asked, offered) = (retiming.asked, retiming.offered)
  (phrase, former) = if offered.to == asked.to {
    ("arrive at {words.time(offered.from)}", words.time(asked.from))
  } else if offered.from == asked.from {
    ("leave at {words.time(offered.to)}", words.time(asked.to))
  } else {
    ("come {words.times(offered.from, offered.to)}", words.times(asked.from, asked.to))
  }

  // On a day with several visits, the family has to hear which one moves.
  if hours.visits_on(asked.weekday).size == 1 { phrase } else { "{phrase} instead of {former}" }
}

pub fn booking_question(child: Child, start: Day) -> Text {
  "Book {child.name} from {words.full_date(start)}?"
}

// Returns the lines under the question: each set of hours, any warning, and who's pushed back.
pub fn booking_detail(
  asking: Child,
  hours: Hours,
  start: Day,
  moves_up: Day?,
  outside: Hours,
  setbacks: [Setback],
) -> Text {
  last_lines = setbacks.map(it => "\n{pushed_back(it)}").join("")
  day = moves_up else return booked_hours(hours, outside) + last_lines
  later = booked_hours(asking.attendance.hours, outside)
  in_two_sets(words.full_date(start), words.hours(hours), words.full_date(day), later, last_lines)
}

// Returns the hours that a booking is for, with a warning of any outside her opening hours.
pub fn booked_hours(week: Hours, outside: Hours) -> Text {
  if outside.is_empty() {
    "{words.hours(week)}."
  } else {
    "{words.hours(week)}.\n{words.outside_warning(outside)}"
  }
}

// The claim in app.stet needs to know that the question contains both sets of hours. The prover has
// to be told where each one begins, so the text is joined from pieces whose sizes can be named.
fn in_two_sets(start: Str, first: Str, moves_up: Str, later: Str, last_lines: Str) -> Text {
  claim result.contains(first) and result.contains(later)

  (before_first, before_later) = ("From {start}: ", ".\nFrom {moves_up}: ")
  text = before_first + first + before_later + later + last_lines
  proof appears_at_starts_with(text, first, before_first.size)
  proof appears_at_starts_with(text, later, before_first.size + first.size + before_later.size)
  text
}

fn pushed_back(setback: Setback) -> Text {
  later = setback.becomes else return "{setback.name} would no longer have a place."
  "{setback.name}’s earliest start would move from {words.date(setback.was)} to {words.date(later)}."
}

pub fn booked(child: Child, start: Day) -> Text {
  "{child.name} starts on {words.full_date(start)}."
}

pub const not_booked = "Things have changed since that offer, so it wasn’t booked."
