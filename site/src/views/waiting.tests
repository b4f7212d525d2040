import test_tabs { css, open_tab, wait }
import ../rules/calendar { Weekday }
import ../rules/drawn
import ../rules/hours { Hours }
import ../rules/model
import ../rules/samples {
  all_day, ana, ava, ben, between, child, day, helper_for, leo, mondays, older_child, small_daycare,
  two_or_four, workweek,
}
import ./page_helpers { open_with, saved_in, set_saved, shown_date, text_of }

with test_tabs

const zoe = child("Zoe", "2025-06-02", all_day)

test "each family gets its earliest start, the reason, and the suggestions" {
  tab = open_tab("/")

  // Owen leaves a Wednesday place in June, but Theo is booked to fill it in October.
  expect text_of(tab, ".offer strong") == "Thu, Apr 15, 2027 | No start date yet | Tue, Mar 9, 2027"
  expect text_of(tab, "[data-name=Sam] .asked") == "Wants Mon–Wed 9am–3pm from Mar 15, 2027"
  expect tab.texts(css(".reason")) == [
    "Room opens when Noah turns 2 on Apr 15. Ava would put you over the infant limit as late as Tue, Apr 13, 2027, 8am–8:30am and 4pm–5pm.",
    "No lasting place opens in your planning period. Theo’s is held from Oct 4, 2027. Sam would put you over the limit on all children as late as Wed, Feb 23, 2028, 9am–1pm.",
    "There’s room as soon as they want it.",
  ]
  expect tab.texts(css(".suggestion p")) == [
    "Or Mon, Mar 8, 2027 if they come 8:30am–4pm on Mon, Tue, Thu.",
    "Or Mon, Mar 15, 2027 if they come on Thursday instead of Wednesday.",
    "Or Mon, Mar 15, 2027 if they do without Wednesday.",
  ]
}

test "a family's hours are shown in the last week that has no room for them" {
  tab = open_tab("/")
  tab.click("Show Ava in the week")
  expect text_of(tab, "#week-title") == "Week of Apr 12, 2027"
  expect tab.name_of(css(".tuesday .clash:last-child")) == "No room 4pm–5pm"
  expect tab.count(css(".clash")) == 4 and tab.count(css(".thursday .clash")) == 0
}

test "booking a suggestion books its hours, and can be undone" {
  tab = open_tab("/")
  tab.click("Book Ava to come 8:30am–4pm on Mon, Tue, Thu")
  tab.click("Book the place")
  expect text_of(tab, ".family h3") == "Sam | Zoe"
  expect text_of(tab, ".monday .visit, .friday .visit") == "8:30am–4pm · Ava | 8am–5pm · Ava"
  expect text_of(tab, "#about").ends_with("starts Mar 8, 2027")
  expect text_of(tab, ".verdict p").starts_with("Every quarter hour")
  tab.click("Undo")
  expect text_of(tab, ".family h3") == "Ava | Sam | Zoe"
}

test "before a booking, the page says what it would cost the other families" {
  tab = open_with(small_daycare([], waiting: [ava, zoe]))
  tab.click("Book Ava")
  expect tab.has_text(
    css("dialog"),
    "Zoe’s earliest start would move from Mar 1, 2027 to Jun 2, 2027.",
  )
  tab.press("escape")
  expect text_of(tab, ".family h3") == "Ava | Zoe"
  tab.click("Book Ava")
  tab.click("Book the place")
  expect text_of(tab, ".reason").starts_with("Room opens when Zoe turns 2 on Jun 2.")
}

test "two tabs can't both give away one place" {
  first = open_with(small_daycare([], waiting: [ava, zoe]))
  second = open_tab("/")
  first.click("Book Ava")
  second.click("Book Zoe")
  first.click("Book the place")
  second.click("Book the place")
  expect second.is_visible("Things have changed since that offer, so it wasn’t booked.")
  expect text_of(second, ".family h3") == "Zoe" and second.is_disabled("Undo")
}

test "an offer is checked again if another tab has lengthened the period" {
  helper = helper_for(all_day, until: "2028-02-29")
  first = open_with(small_daycare([leo], helper, [ava]))
  second = open_tab("/")
  first.click("Book Ava")
  second.click("License")
  second.type("Plan ahead (months)", "13")
  second.click("Save")
  first.click("Book the place")
  expect first.is_visible("Things have changed since that offer, so it wasn’t booked.")
  expect text_of(first, ".offer strong") == "No start date yet"
}

test "an offer isn't booked if another tab has changed the family's hours" {
  first = open_with(small_daycare([], waiting: [ava]))
  second = open_tab("/")
  first.click("Book Ava")
  second.click("Type hours")
  second.type("From", "12pm")
  second.click("Save")
  first.click("Book the place")
  expect text_of(first, ".asked") == "Wants Mon–Fri 12pm–6pm"
  expect first.is_visible("Things have changed since that offer, so it wasn’t booked.")
}

test "an offer for today can't be accepted tomorrow" {
  tab = open_with(small_daycare([], waiting: [ava]))
  tab.click("Book Ava")
  wait(16h)
  tab.click("Book the place")
  expect text_of(tab, ".offer strong") == "Tue, Mar 2, 2027"
}

test "a short stay that only fits at its end is explained" {
  visitor = child("Ava", "2026-10-01", all_day, until: "2027-03-19")
  tab = open_with(small_daycare([leo.with_hours(mondays)], waiting: [visitor]))
  expect text_of(tab, ".offer strong") == "Tue, Mar 16, 2027"
  expect text_of(tab, ".reason")
    .starts_with("Room opens only for the last days that they asked for.")
}

test "a short stay that can't be placed isn't blamed on the planning period" {
  noah = child("Noah", "2025-04-01", all_day)
  tab = open_with(small_daycare([noah], waiting: [
    child("Ava", "2026-10-01", all_day, until: "2027-03-19"),
    child("Bea", "2023-10-01", mondays, from: "2027-03-09", until: "2027-03-11"),
  ]))
  expect tab.texts(css(".reason")) == [
    "No place opens that lasts to their last day. Ava would put you over the infant limit as late as Fri, Mar 19, 2027, 8am–5pm.",
    "No day that they could come is left by their last day. Check their dates and hours.",
  ]
}

test "Undo can't erase a booking that another tab has made since" {
  (first, second) = (open_tab("/"), open_tab("/"))
  first.click("Book Zoe")
  first.click("Book the place")
  expect first.is_enabled("Undo")

  // Zoe has taken the last place after the helper goes at 4pm.
  second.click("Book Ava to come 8:30am–4pm on Mon, Tue, Thu")
  second.click("Book the place")
  expect text_of(first, ".family h3") == "Sam" and first.is_disabled("Undo")
}

test "a suggestion for a day with two visits says which one moves" {
  before_and_after = between([:monday], 700, 830).plus(between([:monday, :tuesday], 1500, 1730))
  late = leo.with_hours(between(workweek, 1700, 1800))
  tab = open_with(small_daycare([late], waiting: [ava.with_hours(before_and_after)]))
  expect text_of(tab, ".suggestion p")
    == "Or Mon, Mar 1, 2027 if they leave at 5pm instead of 5:30pm on Mon, and leave at 5pm on Tue."
}

test "the page shows the model's dates for a drawn daycare, and after each booking" {
  set_time_limit(120s)
  today = day("2027-03-01")
  var daycare = drawn.scene(u64(each(0..8)), today: today).daycare
  tab = open_with(daycare)
  loop {
    starts = daycare.waiting.map(it => model.first_start(daycare, it, today))
    expect tab.texts(css(".offer strong"))
      == starts.map(it => it.map(shown_date) else "No start date yet")
    illegal_days = model.illegal_days(daycare, today)
    expect tab.count(css(".verdict.broken")) == min(illegal_days.size, 1)

    position = starts.find_where(it => it is not none) else break
    var chosen = copy daycare.waiting[position]
    tab.click("Book {chosen.name}")
    tab.click("Book the place")
    chosen.attendance.first_day = starts[position] else panic("it was just found")
    daycare.put_booked(chosen)
    expect saved_in(tab) == daycare
    expect model.illegal_days(daycare, today) == illegal_days
  }
}

test "the question has a line for the hours, the warning and each family that's pushed back" {
  set_time_limit(120s)
  saturdays = between([:saturday], 800, 900)
  families = ["Ava", "Bo", "Cy"].map(name => child(name, "2026-10-01", saturdays))
  tab = open_with(small_daycare([], waiting: [ava]))
  tab.click("Book Ava")
  one_line = tab.bounding_box(css("dialog p")).height
  tab.press("escape")
  set_saved(tab, small_daycare([], waiting: families))
  tab.click("Book Ava")
  expect (tab.bounding_box(css("dialog p")).height / one_line).round() == 4.0
  expect text_of(tab, "dialog p")
    == "Sat 8am–9am. Outside your opening hours: Sat 8am–9am. Bo would no longer have a place. Cy would no longer have a place."
}

test "a reason and the warning both say when both limits are broken" {
  var daycare = two_or_four(
    [child("Ana", "2026-10-01", all_day, from: "2027-01-04"), ben],
    waiting: [child("Cleo", "2026-10-01", all_day, from: "2027-03-01")],
  )
  daycare.planning_months = 6
  tab = open_with(daycare)
  expect tab.texts(css(".offer strong, .reason")) == [
    "No start date yet",
    "No lasting place opens in your planning period. Cleo would put you over both limits as late as Tue, Aug 31, 2027, 8am–5pm.",
  ]

  daycare.remove_child(daycare.waiting[0].id)
  wednesdays = between([:wednesday], 900, 1200)
  daycare.put_booked(child("Dev", "2026-10-01", wednesdays, from: "2027-05-03"))
  expect text_of(open_with(daycare), ".verdict p")
    == "Over both limits on Wed, May 5, 2027, 9am–12pm."
}

test "of several swaps that give the same start, only the first in the week is suggested" {
  booked = [ana, older_child("Ben", mondays)]
  asked = between([:monday, :wednesday], 800, 1700)
  asking = child("Cleo", "2023-01-01", asked, from: "2027-03-03")
  tab = open_with(two_or_four(booked, waiting: [asking]))
  expect tab.texts(css(".offer strong, .suggestion p"))
    == ["No start date yet", "Or Wed, Mar 3, 2027 if they come on Tuesday instead of Monday."]

  swapped = between([:wednesday, each(Weekday.tuesday, :thursday, :friday)], 800, 1700)
  other = open_with(two_or_four(booked, waiting: [asking.with_hours(swapped)]))
  expect text_of(other, ".offer strong") == "Wed, Mar 3, 2027"
}

test "a family with no hours is asked for them" {
  asking = child("Cleo", "2023-01-01", Hours {}, from: "2027-03-01")
  tab = open_with(two_or_four([ana], waiting: [asking]))
  expect tab.texts(css(".asked, .offer strong, .reason"))
    == ["Wants a place", "No start date yet", "Paint the hours that they want in the week’s grid."]
}

test "a start has to leave a whole week of the period" {
  (from, start, reason) = each(
    (
      "2028-02-24",
      "No start date yet",
      "Their dates fall outside your planning period, or too near its end to check a whole week.",
    ),
    ("2028-02-23", "Wed, Feb 23, 2028", "There’s room as soon as they want it."),
  )
  tab = open_with(two_or_four([ana], waiting: [
    child("Cleo", "2023-01-01", Hours {}, from: "2027-03-01"),
    child("Eli", "2023-01-01", all_day, from: from),
  ]))
  expect tab.texts(css("[data-name=Eli] :is(.offer strong, .reason)")) == [start, reason]
}
