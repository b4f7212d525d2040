// The warning about hours outside her opening hours, on a family's card and in Book's question.
import test_tabs { BrowserTab, css, open_tab }
import ../rules/calendar { Weekday }
import ../rules/daycare { Daycare }
import ../rules/drawn
import ../rules/hours { Hours }
import ../rules/model
import ../rules/people { Child }
import ../rules/samples { between, child, day, small_daycare, workweek }
import ./page_helpers { open_with, saved_in, text_of }
import ./words

with test_tabs

const heading = "Outside your opening hours:"

fn wanting(hours: Hours) -> Child { child("Cleo", "2023-01-01", hours) }

// Ana and Ben fill one day, and Cleo wants the mornings of Monday, Tuesday and Saturday.
fn open_with_full(weekday: Weekday) -> BrowserTab {
  booked = ["Ana", "Ben"].map(name => child(name, "2023-01-01", between([weekday], 800, 1700)))
  open_with(small_daycare(booked, waiting: [
    wanting(between([:monday, :tuesday, :saturday], 800, 1200)),
  ]))
}

// Returns the hours that an element warns of, if it warns at all.
fn warning_in(tab: BrowserTab, selector: Str) -> Text? {
  text = text_of(tab, selector)
  hours = try text.cut_text(heading).1
  Text(hours.cut('.').0.trim())
}

test "a weekday on which she never opens is warned of, and can still be booked" {
  tab = open_with(small_daycare([], waiting: [wanting(between([:saturday], 500, 1200))]))
  expect text_of(tab, ".offer strong") == "Sat, Mar 6, 2027"
  expect warning_in(tab, ".family") == "Sat 5am–12pm"
  tab.click("Book Cleo")
  expect warning_in(tab, "dialog") == "Sat 5am–12pm"
  tab.click("Book the place")
  expect tab.is_visible("Cleo starts on Sat, Mar 6, 2027.")
}

test "only the part that's outside is listed, and it goes when she opens for just those hours" {
  tab = open_with(small_daycare([], waiting: [wanting(between(workweek, 630, 1815))]))
  expect text_of(tab, ".offer strong") == "Mon, Mar 1, 2027"
  expect warning_in(tab, ".family") == "Mon–Fri 6:30am–7am and 6pm–6:15pm"
  tab.click("License")
  tab.type("From", "6:30am")
  tab.type("Until", "6:15pm")
  tab.click("Save")
  expect warning_in(tab, ".family") is none
  tab.click("Book Cleo")
  expect warning_in(tab, "dialog") is none
}

test "the warning follows the family's hours" {
  tab = open_with(small_daycare([], waiting: [wanting(between(workweek, 700, 1800))]))
  expect warning_in(tab, ".family") is none
  tab.click("Type hours")
  tab.type("From", "6:45am")
  tab.click("Save")
  expect warning_in(tab, ".family") == "Mon–Fri 6:45am–7am"
  tab.click("Undo")
  expect warning_in(tab, ".family") is none
}

test "a family with no start date is warned of, and so is a suggestion that keeps those hours" {
  tab = open_with_full(:monday)
  expect text_of(tab, ".offer strong") == "No start date yet"
  expect warning_in(tab, ".family") == "Sat 8am–12pm"
  tab.click("Book Cleo to do without Monday")
  expect tab.is_visible("Book Cleo from Tue, Mar 2, 2027?")
  expect warning_in(tab, "dialog") == "Sat 8am–12pm"
}

test "the question doesn't warn of hours that a suggestion gives up" {
  tab = open_with_full(:saturday)
  expect warning_in(tab, ".family") == "Sat 8am–12pm"
  tab.click("Book Cleo to do without Saturday")
  expect tab.is_visible("Book Cleo from Mon, Mar 1, 2027?")
  expect warning_in(tab, "dialog") is none
  tab.click("Book the place")
  expect tab.is_visible("Cleo starts on Mon, Mar 1, 2027.")
}

test "if another tab changes her opening hours, a yes books only what the question told of" {
  (opens, is_booked) = each(("7:15am", false), ("6:45am", true), ("6am", true))
  first = open_with(small_daycare([], waiting: [wanting(between(workweek, 630, 1200))]))
  second = open_tab("/")
  first.click("Book Cleo")
  second.click("License")
  second.type("From", opens)
  second.click("Save")
  first.click("Book the place")
  expect first.count(css(".family")) == if is_booked { 0 } else { 1 }
  if is_booked { return }

  expect first.is_visible("Things have changed since that offer, so it wasn’t booked.")
  first.click("Book Cleo")
  expect warning_in(first, "dialog") == "Mon–Fri 6:30am–7:15am"
  first.click("Book the place")
  expect first.count(css(".family")) == 0
}

fn expected_warning(daycare: Daycare, child: Child) -> Text? {
  var hours = copy child.attendance.hours
  for change in child.attendance.changes { hours = hours.plus(change.hours) }
  outside = model.outside_part(daycare.open, hours)
  if outside.is_empty() { none } else { some(words.hours(outside)) }
}

test "each card, and each question that books a place, warns of just the hours that are outside" {
  set_time_limit(120s)
  daycare = drawn.scene(u64(each(0..8)), today: day("2027-03-01")).daycare
  tab = open_with(daycare)
  for asking in daycare.waiting {
    card = "[data-name='{asking.name}'].family"
    expect warning_in(tab, card) == expected_warning(daycare, asking)
    for position in 1..=tab.count(css("{card} > div")) {
      button = css("{card} > div:nth-of-type({position}) button")
      if tab.count(button) == 0 { continue }
      tab.click(button)
      warning = warning_in(tab, "dialog")
      tab.click("Book the place")
      placed =
        saved_in(tab).booked.first_where(it => it.id == asking.id) else panic("it wasn't booked")
      expect warning == expected_warning(daycare, placed)
      tab.click("Undo")
    }
  }
}
