// What README.md lists as known faults. The owner has chosen to leave them, and these tests keep
// that list true. Whoever mends one should change its test, and take it off the list.
import test_tabs { css, open_tab, wait }
import ../rules/hours { Hours }
import ../rules/samples {
  all_day, ana, ben, child, closed, helper_changing, helper_for, mondays, older_child, two_or_four,
}
import ./page_helpers { open_with, text_of }

with test_tabs

const makes_room = "Makes room for a child of any age where there was none:"

test "a Start your own form that was left open replaces another tab's daycare, until Undo" {
  (first, second) = (open_tab("/"), open_tab("/"))
  first.click("Start your own")
  for button in ["Start your own", "Save", "Add a child"] { second.click(button) }
  second.type("Child’s name", "Ana")
  second.type("Birth or due date", "2023-01-01")
  second.click("Save")
  first.click("Save")
  expect second.count(css(".person")) == 0 and second.is_disabled("Undo")
  if each(true, false) {
    first.click("Undo")
    expect text_of(second, ".person") == "Ana"
  } else {
    first.reload()
    expect first.is_disabled("Undo")
  }
}

test "a leaving is said to open hours that were never full, if another child starts that week" {
  tab = open_with(two_or_four([
    older_child("Ana", all_day, until: "2027-08-27"),
    child("Dev", "2023-01-01", all_day, from: "2027-08-30"),
  ]))
  expect text_of(tab, ".event:first-child p") == "{makes_room} Mon–Fri 8am–5pm."
}

test "so is the helper's return from a closed week off, once that's less than seven days away" {
  away = helper_changing(helper_for(all_day), "2027-03-08", Hours {})
  rosa = helper_changing(away, "2027-03-15", all_day)
  tab = open_with(closed(two_or_four([ana, ben], rosa), "2027-03-08", "2027-03-12"))
  expect text_of(tab, ".event:last-child p:last-child")
    == "No hours that were full open up that week."
  wait(16h)
  expect text_of(tab, ".event:last-child p:last-child") == "{makes_room} Mon 8am–5pm."
}

test "an opening doesn't say that it's taken again on a checked date past the period" {
  daycare = two_or_four([
    older_child("Ana", all_day, until: "2027-06-30"),
    ben,
    child("Dev", "2023-01-01", mondays, from: "2028-09-04"),
  ])
  opening = "{makes_room} Mon–Fri 8am–5pm."
  expect text_of(open_with(daycare), ".event:first-child p")
    == "{opening} Some or all of it is taken again on Sep 4, 2028."
  expect text_of(open_with(closed(daycare, "2028-09-04", "2028-09-04")), ".event:first-child p")
    == opening
}
