// Changes of hours from end to end, as the owner's cases have them.
import test_tabs { BrowserTab, css, open_tab }
import ../rules/daycare { Daycare }
import ../rules/people { Child }
import ../rules/samples {
  all_day, ana, ben, between, changing, cleo, day, dev, helper_for, two_or_four, workweek,
}
import ./page_helpers { open_with, restored_elsewhere, saved_in, set_saved, text_of }

with test_tabs

const ana_at_school = changing(ana, "2027-09-08", between(workweek, 1500, 1700))

fn with_school(schoolchild: Child) -> Daycare {
  two_or_four([schoolchild, ben], waiting: [cleo.with_hours(between(workweek, 800, 1500))])
}

fn add_change(tab: BrowserTab, date: Str) {
  tab.click("Change from a date")
  tab.type("New hours from", date)
  tab.click("Save")
}

fn type_hours(tab: BrowserTab, from: Str) {
  tab.click("Type hours")
  tab.type("From", from)
  tab.type("Until", "5pm")
  tab.click("Save")
}

fn take_time_off(tab: BrowserTab, from: Str, back_on: Str) {
  add_change(tab, from)
  tab.click("Type hours")
  tab.type("On those days", "Erase these hours")
  tab.click("Save")
  add_change(tab, back_on)
  type_hours(tab, "8am")
}

fn set_last_day(tab: BrowserTab, date: Str) {
  tab.click("Edit details")
  tab.type("Last day, if known", date)
  tab.click("Save")
}

fn lanes(tab: BrowserTab) -> Text { text_of(tab, ".visit").replace(" · Ana", "") }

// Returns the waiting family's start, and the first sentence of its reason.
fn answer(tab: BrowserTab) -> Text { text_of(tab, ".offer strong, .reason").cut('.').0 }

fn expect_room_after_school_starts(tab: BrowserTab) {
  expect answer(tab) == "Wed, Sep 8, 2027 | Room opens when Ana’s hours change on Sep 8"
  expect tab.texts(css(".event h3 span, .event p, .event .badge")) == [
    "Ana’s hours change",
    "Mon–Fri 3pm–5pm.",
    "Makes room for a child of any age where there was none: Mon–Fri 8am–3pm.",
    "Fits Cleo from Sep 8, 2027",
  ]
  tab.click("Ana’s hours change, Sep 8, 2027")
  expect text_of(tab, "#week-title") == "Week of Sep 6, 2027"
  expect lanes(tab) == "8am–5pm | 8am–5pm | 3pm–5pm | 3pm–5pm | 3pm–5pm"
  expect tab.name_of(css(".tuesday .stretch:nth-child(2)")).ends_with("(Ana, Ben)")
  expect tab.name_of(css(".wednesday .stretch:nth-child(2)")).ends_with("(Ben)")
}

test "a child who starts school makes room from that very day" {
  tab = open_with(with_school(ana))
  add_change(tab, "2027-09-08")
  expect lanes(tab) == List.filled(5, "8am–5pm").join(" | ")
  type_hours(tab, "3pm")
  expect_room_after_school_starts(tab)
  tab.reload()
  expect_room_after_school_starts(tab)
}

test "a change is repainted and removed, and Undo brings it back" {
  tab = open_with(with_school(ana_at_school))
  tab.type("Hours for", "Sep 8, 2027 onward")
  type_hours(tab, "2pm")
  expect lanes(tab) == "8am–5pm | 8am–5pm | 2pm–5pm | 2pm–5pm | 2pm–5pm"
  expect text_of(tab, ".offer strong") == "No start date yet"
  expect text_of(tab, ".suggestion p") == "Or Wed, Sep 8, 2027 if they leave at 2pm on Mon–Fri."
  expect tab.count(css(".family > div button")) == 1

  tab.click("Move or remove")
  tab.click("Remove")
  expect saved_in(tab) == with_school(ana)
  tab.click("Undo")
  expect lanes(tab) == "8am–5pm | 8am–5pm | 2pm–5pm | 2pm–5pm | 2pm–5pm"
}

test "hours that a child comes back to are held, even after the period's end" {
  var daycare = two_or_four([ana, ben], waiting: [cleo])
  daycare.planning_months = 4
  tab = open_with(daycare)
  take_time_off(tab, "2027-06-01", "2027-09-01")
  expect text_of(tab, ".verdict p")
    == "Every quarter hour is within your limits through Sep 7, 2027."
  expect text_of(tab, ".offer strong") == "No start date yet"
  expect text_of(tab, ".reason").contains("period. Ana’s is held from Sep 1, 2027. Cleo would")
  expect text_of(tab, ".new-hours") == "Away, with no hours. | Mon–Fri 8am–5pm."
  tab.click("Edit Cleo")
  tab.type("Last day, if known", "2027-08-31")
  tab.click("Save")
  expect answer(tab) == "Tue, Jun 1, 2027 | Room opens when Ana’s hours change on Jun 1"
}

test "the helper's week off breaks a limit until a child is away too, and a backup keeps it all" {
  set_time_limit(120s)
  booked: List<Child> = [ana, ben, dev]
  tab = open_with(two_or_four(booked, helper_for(all_day), [cleo]))
  tab.click("Rosa")
  take_time_off(tab, "2027-07-12", "2027-07-19")
  expect text_of(tab, ".verdict p")
    == "Over the limit on all children on Mon, Jul 12, 2027, 8am–5pm."
  expect tab.count(css(".week-column .over")) == 5
  expect tab.count(css(".week-column:nth-child(20) .over")) == 5

  tab.click("Dev")
  take_time_off(tab, "2027-07-12", "2027-07-19")
  expect text_of(tab, ".verdict p").starts_with("Every quarter hour")
  expect answer(tab) == "Mon, Jul 19, 2027 | Room opens when Rosa’s hours change on Jul 19"

  phone = restored_elsewhere(tab)
  expect phone.count(css(".new-hours")) == 4
  expect text_of(phone, ".verdict, .family, .event") == text_of(tab, ".verdict, .family, .event")
}

test "a date outside the stay, or another change's, is refused with its reason" {
  var leaving = copy ana_at_school
  leaving.attendance.last_day = day("2027-12-31")
  tab = open_with(with_school(leaving))
  tab.click("Change from a date")
  for (date, message) in [
    ("", "Enter the date."),
    ("2127-01-01", "Check the year of each date."),
    ("2026-01-01", "A change has to come after their first day."),
    ("2027-09-08", "They already have a change on that date."),
    ("2028-01-01", "A change can’t come after their last day."),
  ] {
    tab.type("New hours from", date)
    tab.click("Save")
    expect text_of(tab, "form .alert") == message
    expect saved_in(tab) == with_school(leaving)
  }

  tab.type("New hours from", "2027-12-31")
  tab.click("Save")
  expect text_of(tab, "#hours-for option:last-child") == "Dec 31, 2027 only"
  expect text_of(tab, ".new-hours") == "Mon–Fri 3pm–5pm. | Mon–Fri 3pm–5pm."
}

test "a change after the last day is kept, but counts for nothing" {
  tab = open_with(with_school(ana_at_school))
  set_last_day(tab, "2027-08-31")
  expect answer(tab) == "Wed, Sep 1, 2027 | Room opens when Ana leaves on Aug 31"
  expect text_of(tab, ".event h3 span") == "Ana leaves"
  expect text_of(tab, "#hours-for option")
    == "Jan 1, 2026 to Aug 31, 2027 | No days (Sep 8, 2027 is outside their stay)"
  set_last_day(tab, "")
  expect_room_after_school_starts(tab)
}

test "a change's date is moved, and the brush stays on it" {
  tab = open_with(with_school(ana_at_school))
  tab.type("Hours for", "Sep 8, 2027 onward")
  tab.click("Move or remove")
  tab.type("New hours from", "2027-10-05")
  tab.click("Save")
  expect text_of(tab, ".offer strong") == "Tue, Oct 5, 2027"
  expect text_of(tab, ".other-visit") == "3pm–5pm · Oct 5, 2027 onward"
}

test "two tabs can each add a change, but not on the same date" {
  (date, count) = each(("2027-09-08", 1), ("2027-09-09", 2))
  first = open_with(with_school(ana))
  second = open_tab("/")
  first.click("Change from a date")
  first.type("New hours from", date)
  add_change(second, "2027-09-08")
  type_hours(second, "3pm")
  first.click("Save")
  expect second.texts(css(".new-hours")) == List.filled(count, "Mon–Fri 3pm–5pm.")
  expect first.is_visible("They already have a change on that date.") == (count == 1)
}

test "saving a child's details keeps a change that another tab has added" {
  first = open_with(with_school(ana))
  first.click("Edit details")
  set_saved(first, with_school(ana_at_school))
  first.type("Note", "Starts school")
  first.click("Save")
  expect_room_after_school_starts(first)
}

test "no change is added for a child whom another tab has moved to the waiting list" {
  tab = open_with(two_or_four([ana]))
  tab.click("Change from a date")
  tab.type("New hours from", "2027-09-08")
  set_saved(tab, two_or_four([], waiting: [ana]))
  tab.click("Save")
  expect text_of(tab, "form .alert").starts_with("Another tab has moved them to the waiting list")
  expect tab.count(css(".set-picker")) == 0
}
