// What's suggested to a family whose stay ends within days of the start that it's offered.
import test_tabs { css }
import ../rules/daycare { Daycare }
import ../rules/drawn
import ../rules/model
import ../rules/outlook { Outlook }
import ../rules/people { Child }
import ../rules/samples { between, child, closed, older_child, two_or_four, workweek }
import ./visits { open_with }

with test_tabs

const all_day = between(workweek, 800, 1700)
const ana = older_child("Ana", all_day)

fn told(daycare: Daycare) -> List<Text> {
  open_with(daycare).texts(css(".offer strong, .suggestion p"))
}

// Tuesday and Wednesday are full, and Cleo wants Monday and Tuesday from March 8.
fn visit_until(last_day: Str) -> Daycare {
  ben = older_child("Ben", between([:tuesday, :wednesday], 800, 1700))
  hours = between([:monday, :tuesday], 800, 1700)
  two_or_four([ana, ben], waiting: [
    child("Cleo", "2023-01-01", hours, from: "2027-03-08", until: last_day),
  ])
}

test "no swap is offered to a day that's after their last, or closed until then" {
  daycare = each(
    visit_until("2027-03-09"),
    visit_until("2027-03-10"),
    closed(visit_until("2027-03-11"), "2027-03-11", "2027-03-11"),
  )
  expect told(daycare) == ["No start date yet"]
}

test "a swap is offered to a day on which they'd come, even if that's their last" {
  expect told(visit_until("2027-03-11"))
    == ["No start date yet", "Or Mon, Mar 8, 2027 if they come on Thursday instead of Tuesday."]
}

test "a suggestion that's for just the end of a stay says so" {
  ben = older_child("Ben", all_day.without_day(:thursday))
  cleo = older_child("Cleo", all_day, until: "2027-06-25")
  expect told(two_or_four([ana, ben], waiting: [cleo])) == [
    "No start date yet",
    "Or Thu, Jun 24, 2027 if they do without Friday. That’s only for the last days that they asked for.",
  ]
}

// Whether a child loses days of care before a start, and leaves before the last day that was in
// their way comes round again.
fn has_only_the_end(daycare: Daycare, child: Child, start: Int) -> Bool {
  var enrolled = copy daycare
  enrolled.put_booked(child)
  first = child.attendance.first_day
  lost = List.filled_by(start - first, offset => first + offset)
  full = lost.last_where(it => not model.is_legal_day(enrolled, it)) else return false
  would_have_come = lost.any(
    it => not model.is_closed(daycare, it)
      and not model.quarters_there(child.attendance, it).is_empty()
  )
  would_have_come and not model.is_in_stay(child.attendance, model.open_again(daycare, full))
}

test "a suggestion of any kind says that it's for the last days just when it is" (seed: u64) {
  set_time_limit(120s)
  scene = drawn.short_stays(seed)
  (daycare, forecast) = (scene.daycare, scene.forecast())
  suggestions = daycare.waiting.flat_map(child => Outlook(forecast, child).alternatives)
  expect open_with(daycare).texts(css(".suggestion p")).map(it => it.contains("the last days"))
    == suggestions.map(it => has_only_the_end(daycare, it.child, it.start))
}
