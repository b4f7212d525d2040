// A family only hears the words. So these tests do as the words say, and compare the hours.
import messages
import ../rules/calendar { Weekday }
import ../rules/drawn
import ../rules/hours { Visit }

with Intl = messages.English {}

fn heard_time(text: Str) -> Int {
  (hour, minutes) = text[..text.size - 2].cut(':')
  quarter = number(hour) % 12 * 4 + number(minutes else "0") / 15
  if text.ends_with("pm") { quarter + 48 } else { quarter }
}

fn number(text: Str) -> Int { text.to_int() else panic("not a number") }

// Nobody is picked up at the very start of a day, so there "12am" is its end.
fn heard_pick_up(text: Str) -> Int {
  if text == "12am" { 96 } else { heard_time(text) }
}

fn heard_day(text: Str) -> Weekday {
  Weekday.all.first_where(it => it.name.starts_with(text.lower_ascii())) else panic("not a day")
}

fn heard_days(text: Str) -> List<Weekday> {
  (first, some(last)) =
    text.cut_text("–") else return text.split_text(", ").list().map(name => heard_day(name))

  Weekday.all.filter(it => Int(heard_day(first)) <= Int(it) <= Int(heard_day(last)))
}

// Returns the visit with the times that a phrase such as "arrive at 9am" gives it.
fn moved(visit: Visit, verb: Str, times: Str) -> Visit {
  if verb == "arrive at " { return Visit { ..visit, from: heard_time(times) } }
  if verb == "leave at " { return Visit { ..visit, to: heard_pick_up(times) } }
  (from, some(to)) = times.cut_text("–") else panic("not two times")
  Visit { ..visit, from: heard_time(from), to: heard_pick_up(to) }
}

fn is_named(visit: Visit, verb: Str, times: Str) -> Bool {
  if verb == "arrive at " { return visit.from == heard_time(times) }
  if verb == "leave at " { return visit.to == heard_pick_up(times) }
  moved(visit, verb, times) == visit
}

// Returns none if the words leave any doubt about which visit is meant.
fn as_told(asked: List<Visit>, sentence: Str) -> List<Visit>? {
  if sentence.strip_prefix("do without ") is some(day) {
    return asked.filter(visit => visit.weekday != heard_day(day))
  }

  if sentence.strip_prefix("come on ") is some(days) {
    (to, some(from)) = days.cut_text(" instead of ") else return none
    return asked
      .map(it => if it.weekday == heard_day(from) {
        Visit { ..it, weekday: heard_day(to) }
      } else {
        it
      })
      .sorted_by(it => Int(it.weekday))
  }

  var visits = copy asked
  for clause in sentence.split_text(", and ") {
    (phrase, some(days)) = clause.cut_text(" on ") else return none
    verb = try ["arrive at ", "leave at ", "come "].first_where(it => phrase.starts_with(it))
    (times, former) = phrase[verb.size..].cut_text(" instead of ")
    for weekday in heard_days(days) {
      [meant] = asked.filter(
        it => it.weekday == weekday and (former.map(text => is_named(it, verb, text)) else true)
      ) else return none
      visits[try asked.find(meant)] = moved(meant, verb, times)
    }
  }

  visits
}

test "a family that does as a suggestion says has the hours that get booked" (seed: u64) {
  set_time_limit(120s)
  scene = drawn.scene(seed)
  forecast = scene.forecast()
  for child in scene.daycare.waiting {
    for suggestion in Outlook(forecast, child).suggestions {
      expect as_told(child.attendance.hours.visits, condition(suggestion))
        == suggestion.child.attendance.hours.visits
    }
  }
}

test "the planning period isn't blamed for a stay whose last day leaves a week of it" (seed: u64) {
  set_time_limit(120s)
  scene = drawn.scene(seed)
  forecast = scene.forecast()
  for child in scene.daycare.waiting {
    outlook = Outlook(forecast, child)
    if outlook.start is not none or outlook.obstacle is some(:no_hours | :already_over(_)) {
      continue
    }

    days_to_spare = forecast.period.last - (child.attendance.last_day else forecast.period.last)
    expect reason(outlook, forecast).contains("planning period") == (days_to_spare < 6)
  }
}
