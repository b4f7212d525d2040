// What the page shows, and what the waiting families are offered, around the dates on which she's
// closed.
import test_tabs { css }
import ../rules/people { Child }
import ../rules/samples {
  all_day, ana, ava, ben, changing, child, cleo, closed, eli, mondays, older_child, two_or_four,
}
import ./page_helpers { open_with, saved_in, text_of }

with test_tabs

test "a family that waits only for a closure is told so, with no warning" {
  tab = open_with(closed(two_or_four([ana], waiting: [cleo, eli]), "2027-02-26", "2027-03-02"))
  expect text_of(tab, ".offer strong") == "Wed, Mar 3, 2027 | Mon, Mar 8, 2027"
  expect tab.texts(css(".reason")) == List.filled(
    2,
    "They wait only because you’re closed on Mon, Mar 1, 2027, when they’d have started.",
  )
  expect tab.count(css(".outside-hours, .suggestion, .event")) == 0
  tab.click("Book Eli")
  expect text_of(tab, "dialog p") == "Mon 8am–5pm. Cleo would no longer have a place."
}

test "no suggestion starts, and nobody moves up, on a closed date" {
  booked: List<Child> = [older_child("Ana", mondays, until: "2027-08-30"), ben]
  daycare = closed(two_or_four(booked, waiting: [cleo]), "2027-03-02", "2027-03-02")
  tab = open_with(closed(daycare, "2027-08-31", "2027-08-31"))
  expect text_of(tab, ".offer strong") == "Wed, Sep 1, 2027"
  expect text_of(tab, ".reason").starts_with("Room opens when Ana leaves on Aug 30.")
  expect tab.texts(css(":is(.suggestion, .move-up) p")) == [
    "Or Wed, Mar 3, 2027 if they do without Monday.",
    "Or start that way on Wed, Mar 3, 2027, and move up to the hours that they asked for on Wed, Sep 1, 2027.",
  ]

  tab.click("Book Cleo to do without Monday, and move up later")
  tab.click("Book the place")
  starting = child("Cleo", "2023-01-01", all_day.minus(mondays), from: "2027-03-03")
  placed = two_or_four(booked + [changing(starting, "2027-09-01", all_day)])
  expect saved_in(tab)
    == closed(closed(placed, "2027-03-02", "2027-03-02"), "2027-08-31", "2027-08-31")
}

test "a leaving is named if the full weekday is closed until after it" {
  booked: List<Child> = [older_child("Ana", mondays, until: "2027-09-06"), ben]
  tab = open_with(closed(two_or_four(booked, waiting: [cleo]), "2027-09-06", "2027-09-06"))
  expect text_of(tab, ".offer strong") == "Tue, Aug 31, 2027"
  expect text_of(tab, ".reason")
    == "Room opens when Ana leaves on Sep 6. Cleo would put you over the limit on all children as late as Mon, Aug 30, 2027, 8am–5pm."
  expect text_of(tab, ".event .badge") == "Fits Cleo from Aug 31, 2027"
}

test "a family whose every day is closed is told so, and may be offered another weekday" {
  visitor = older_child("Eli", mondays, until: "2027-03-12")
  daycare = closed(two_or_four([ana], waiting: [visitor]), "2027-03-01", "2027-03-01")
  tab = open_with(closed(daycare, "2027-03-08", "2027-03-08"))
  expect text_of(tab, ".offer strong, .reason, .suggestion p")
    == "No start date yet | You’re closed on every day that they could start. | Or Tue, Mar 2, 2027 if they come on Tuesday instead of Monday."
}

test "the week and the calendar show closed dates as closed, with nobody counted and no room" {
  tab = open_with(closed(two_or_four([ana], waiting: [cleo, eli]), "2027-02-26", "2027-03-02"))
  expect text_of(tab, ".day:has(.closed-date) h3") == "Mon Mar 1 | Tue Mar 2"
  expect text_of(tab, ".day .closed-date") == "Closed | Closed"
  expect tab.count(css(":is(.monday, .tuesday) .brick")) == 0
  expect text_of(tab, ".day:has(.visit.uncounted) h3") == "Mon Mar 1 | Tue Mar 2"
  for weekday in ["wednesday", "thursday", "friday"] {
    expect tab.name_of(css(".{weekday} .stretch:nth-child(2)"))
      == "8am–5pm, alone: 1 of 2 children, 0 of 1 infant (Ana)"
  }

  looks = ["closed-date", "closed-date", "free-for-any", "free-for-any", "free-for-any"]
  for row, look in looks {
    expect tab.count(css(".week-column:first-child .{look}:nth-child({row + 1})")) == 1
  }

  expect tab.count(css(".week-column .closed-date")) == 2
  expect text_of(tab, ".scrubber .legend li:last-child") == "Closed"
}

test "a waiting family's hours aren't marked in red on a closed date" {
  var daycare = two_or_four([], waiting: [ava])
  daycare.license.alone.infants = 0
  tab = open_with(closed(daycare, "2027-03-02", "2027-03-04"))
  expect text_of(tab, ".day:has(.clash) h3") == "Mon Mar 1 | Fri Mar 5"
}

test "a closure that leaves no start in the period is blamed, and one that leaves a week isn't" {
  (last, start, reason) = each(
    (
      "2027-03-25",
      "No start date yet",
      "You’re closed on every day in your planning period that they could start.",
    ),
    (
      "2027-03-24",
      "Thu, Mar 25, 2027",
      "They wait only because you’re closed on Mon, Mar 1, 2027, when they’d have started.",
    ),
  )
  var daycare =
    two_or_four([ana], waiting: [child("Cleo", "2023-01-01", all_day, from: "2027-03-01")])
  daycare.planning_months = 1
  tab = open_with(closed(daycare, "2027-03-01", last))
  expect tab.texts(css(".offer strong, .reason")) == [start, reason]
}
