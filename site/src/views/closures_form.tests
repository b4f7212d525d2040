import test_tabs { BrowserTab, css, open_tab }
import ../rules/hours { Hours }
import ../rules/samples {
  all_day, ana, ben, child, cleo, closed, dev, helper_changing, helper_for, two_or_four,
}
import ./page_helpers { open_with, restored_elsewhere, saved_in, text_of }

with test_tabs

const rosa = helper_changing(
  helper_changing(helper_for(all_day), "2027-12-20", Hours {}),
  "2027-12-27",
  all_day,
)

const all_clear = "Every quarter hour is within your limits through Feb 29, 2028."

fn enter(tab: BrowserTab, first: Str, last: Str) {
  tab.type("First date", first)
  tab.type("Last date", last)
  tab.click("Add closure")
}

fn close(tab: BrowserTab, first: Str, last: Str) {
  tab.click("Closures")
  enter(tab, first, last)
  tab.click("Done")
}

fn reopen(tab: BrowserTab, dates: Str) {
  for button in ["Closures", "Remove {dates}", "Done"] { tab.click(button) }
}

fn listed(tab: BrowserTab) -> List<Text> {
  tab.click("Closures")
  rows = tab.texts(css(".closure span"))
  tab.click("Done")
  rows
}

test "closing in the helper's week off lets a family start now, and Undo covers it" {
  tab = open_with(two_or_four([ana, ben], rosa, [cleo]))
  events = text_of(tab, ".event h3")
  expect text_of(tab, ".offer strong") == "Mon, Dec 27, 2027"
  close(tab, "2027-12-20", "2027-12-24")
  expect text_of(tab, ".offer strong, .reason")
    == "Mon, Mar 1, 2027 | There’s room as soon as they want it."
  expect text_of(tab, ".event h3") == events
  reopen(tab, "Mon, Dec 20, 2027 to Fri, Dec 24, 2027")
  expect text_of(tab, ".offer strong") == "Mon, Dec 27, 2027"
  tab.click("Undo")
  expect text_of(tab, ".offer strong") == "Mon, Mar 1, 2027"
  tab.click("Undo")
  expect text_of(tab, ".offer strong") == "Mon, Dec 27, 2027" and tab.is_disabled("Undo")
}

test "closures that overlap clear the warning, are in a backup, and are removed one at a time" {
  set_time_limit(120s)
  tab = open_with(two_or_four([ana, ben, dev], rosa))
  over = "Over the limit on all children on"
  expect text_of(tab, ".verdict p") == "{over} Mon, Dec 20, 2027, 8am–5pm."
  close(tab, "2027-12-20", "2027-12-23")
  expect text_of(tab, ".verdict p") == "{over} Fri, Dec 24, 2027, 8am–5pm."
  close(tab, "2027-12-22", "2027-12-26")
  expect text_of(tab, ".verdict p") == all_clear

  phone = restored_elsewhere(tab)
  early = "Mon, Dec 20, 2027 to Thu, Dec 23, 2027"
  expect listed(phone) == [early, "Wed, Dec 22, 2027 to Sun, Dec 26, 2027"]
  expect text_of(phone, ".verdict p") == all_clear

  reopen(tab, early)
  tab.click("Show me")
  expect text_of(tab, ".day:has(.danger) h3") == "Mon Dec 20 | Tue Dec 21"
  expect tab.count(css(".week-column .over")) == 2
}

test "nothing is booked if another tab closes the first day while the question is open" {
  daycare = two_or_four([ana], waiting: [cleo])
  first = open_with(daycare)
  first.click("Book Cleo")
  close(open_tab("/"), "2027-03-01", "2027-03-01")
  first.click("Book the place")
  expect first.is_visible("Things have changed since that offer, so it wasn’t booked.")
  expect saved_in(first) == closed(daycare, "2027-03-01", "2027-03-01")
  expect text_of(first, ".offer strong") == "Tue, Mar 2, 2027"
}

test "a closure with a wrong date is refused with its reason, and one of a single day is kept" {
  daycare = two_or_four([ana])
  tab = open_with(daycare)
  tab.click("Closures")
  expect tab.is_visible("You have no closures.")
  for (first, last, reason) in [
    ("2027-07-09", "2027-07-05", "The last date can’t be before the first."),
    ("", "2027-07-05", "Enter the first date."),
    ("2027-07-05", "", "Enter the last date. For a single day, it’s the same as the first."),
    ("2027-07-05", "2100-01-01", "Both dates have to be from 2000 to 2099."),
  ] {
    enter(tab, first, last)
    expect text_of(tab, "dialog .alert") == reason
    expect saved_in(tab) == daycare
  }

  enter(tab, "2027-07-05", "2027-07-05")
  expect text_of(tab, "dialog .alert") == "" and tab.value("First date") == ""
  tab.reload()
  expect listed(tab) == ["Mon, Jul 5, 2027"]
}

test "a booked first day stays as it is when she closes on it" {
  daycare = two_or_four([child("Dev", "2023-01-01", all_day, from: "2027-07-05")], rosa, [cleo])
  tab = open_with(daycare)
  close(tab, "2027-07-05", "2027-07-05")
  expect saved_in(tab) == closed(daycare, "2027-07-05", "2027-07-05")
}

test "two tabs with the list open see each other's closures, and the license's form keeps them" {
  (first, second, third) = (open_with(two_or_four([ana])), open_tab("/"), open_tab("/"))
  third.click("License")
  for tab in [first, second] { tab.click("Closures") }
  first.type("First date", "2027-09-06")
  enter(second, "2026-12-25", "2026-12-25")
  enter(second, "2027-12-24", "2027-12-24")
  first.type("Last date", "2027-09-06")
  first.click("Add closure")
  third.click("Save")
  expect text_of(second, ".closure :is(span, small)")
    == "Mon, Sep 6, 2027 | Fri, Dec 24, 2027 | Fri, Dec 25, 2026 | Past"
  second.click("Remove Mon, Sep 6, 2027")
  expect text_of(first, ".closure span") == "Fri, Dec 24, 2027 | Fri, Dec 25, 2026"
}

test "closures are added and removed by keyboard, and fit a phone" {
  set_time_limit(120s)
  tab = open_with(closed(two_or_four([ana]), "2027-09-22", "2027-12-29"))
  tab.resize(340, 700)
  tab.press_in("Closures", "enter")
  expect tab.is_focused("First date")
  tab.type("First date", "2027-07-05")
  tab.type("Last date", "2027-07-05")
  tab.press("enter")
  expect tab.count(css(".closure")) == 2 and not tab.overflows_horizontally(css("dialog"))
  tab.press_in("Remove Mon, Jul 5, 2027", "enter")
  tab.press("enter")
  expect text_of(tab, ".closure span") == "Wed, Sep 22, 2027 to Wed, Dec 29, 2027"
  tab.press("tab")
  expect tab.is_focused(css(".closure button"))
  tab.press("escape")
  expect tab.is_focused("Closures")
}
