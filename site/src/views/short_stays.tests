// What's suggested to a family whose stay ends within days of the start that it's offered.
import test_tabs { css }
import ../rules/daycare { Daycare }
import ../rules/samples { all_day, ana, between, child, closed, older_child, two_or_four }
import ./page_helpers { open_with }

with test_tabs

fn told(daycare: Daycare) -> List<Text> {
  open_with(daycare).texts(css(".offer strong, .suggestion p"))
}

// Tuesday and Wednesday are full, and Cleo wants Monday and Tuesday from March 8.
fn visit_until(last_day: Str) -> Daycare {
  ben = older_child("Ben", between([:tuesday, :wednesday], 800, 1700))
  hours = between([:monday, :tuesday], 800, 1700)
  two_or_four([ana, ben], waiting: [
    child("Cleo", "2023-01-01", hours, from: "2027-03-08", until: last_day),
  ])
}

test "no swap is offered to a day that's after their last, or closed until then" {
  daycare = each(
    visit_until("2027-03-09"),
    visit_until("2027-03-10"),
    closed(visit_until("2027-03-11"), "2027-03-11", "2027-03-11"),
  )
  expect told(daycare) == ["No start date yet"]
}

test "a swap is offered to a day on which they'd come, even if that's their last" {
  expect told(visit_until("2027-03-11"))
    == ["No start date yet", "Or Mon, Mar 8, 2027 if they come on Thursday instead of Tuesday."]
}

test "a suggestion that's for just the end of a stay says so" {
  ben = older_child("Ben", all_day.without_day(:thursday))
  cleo = older_child("Cleo", all_day, until: "2027-06-25")
  expect told(two_or_four([ana, ben], waiting: [cleo])) == [
    "No start date yet",
    "Or Thu, Jun 24, 2027 if they do without Friday. That’s only for the last days that they asked for.",
  ]
}
