// Starting with a suggestion's hours, and moving up to those that were asked for.
import test_tabs { BrowserTab, css, open_tab }
import ../rules/daycare { Daycare }
import ../rules/hours { Hours }
import ../rules/people { Child }
import ../rules/samples {
  all_day, ben, between, changing, child, eli, mondays, older_child, two_or_four,
}
import ./page_helpers { open_with, saved_in, set_saved, text_of }

with test_tabs

const early_mondays = all_day.plus(between([:monday], 630, 800))
const booked: List<Child> = [older_child("Ana", mondays, until: "2027-08-30"), ben]

const plain = "Book Cleo to do without Monday"
const moving_up = "Book Cleo to do without Monday, and move up later"
const stale = "Things have changed since that offer, so it wasn’t booked."

fn with_cleo(hours: Hours) -> Daycare {
  two_or_four(booked, waiting: [older_child("Cleo", hours), eli])
}

fn question_of(tab: BrowserTab, button: Str) -> Text {
  tab.click(button)
  text = text_of(tab, "dialog p")
  tab.press("escape")
  text
}

test "a family can start without Monday and move up, which is one step to undo" {
  tab = open_with(with_cleo(all_day))
  expect text_of(tab, ".offer strong") == "Tue, Aug 31, 2027 | Mon, Sep 6, 2027"
  expect tab.texts(css("[data-name=Cleo] :is(.suggestion, .move-up) p")) == [
    "Or Tue, Mar 2, 2027 if they do without Monday.",
    "Or start that way on Tue, Mar 2, 2027, and move up to the hours that they asked for on Tue, Aug 31, 2027.",
  ]
  expect question_of(tab, plain) == "Tue–Fri 8am–5pm."
  expect question_of(tab, moving_up)
    == "From Tue, Mar 2, 2027: Tue–Fri 8am–5pm. From Tue, Aug 31, 2027: Mon–Fri 8am–5pm. Eli would no longer have a place."

  tab.click(moving_up)
  tab.click("Book the place")
  starting = child("Cleo", "2023-01-01", all_day.minus(mondays), from: "2027-03-02")
  expect saved_in(tab)
    == two_or_four(booked + [changing(starting, "2027-08-31", all_day)], waiting: [eli])
  expect text_of(tab, ".reason").contains("Cleo’s is held from Aug 31, 2027.")
  tab.click("Undo")
  expect saved_in(tab) == with_cleo(all_day) and tab.is_disabled("Undo")
}

test "outside hours in the later set are warned of, and a move up that's gone stale isn't booked" {
  first = open_with(with_cleo(early_mondays))
  expect question_of(first, plain) == "Tue–Fri 8am–5pm."
  first.click(moving_up)
  expect text_of(first, "dialog p").contains("Outside your opening hours: Mon 6:30am–7am.")

  second = open_tab("/")
  second.click("Edit details")
  second.type("Last day, if known", "2027-09-06")
  second.click("Save")
  first.click("Book the place")
  expect first.is_visible(stale) and text_of(first, ".family h3") == "Cleo | Eli"
}

test "nothing is booked if another tab spoils either part, or the warning, or the period" {
  var changed = with_cleo(all_day)
  match each("first part", "warning", "period") {
    "first part" =>
      changed.put_booked(older_child("Dev", between([:friday], 800, 900), until: "2027-04-02"))
    "warning" => changed.open.weekdays = [:tuesday, :wednesday, :thursday, :friday]
    else => changed.planning_months = 6
  }

  tab = open_with(with_cleo(all_day))
  tab.click(moving_up)
  set_saved(tab, changed)
  tab.click("Book the place")
  expect tab.is_visible(stale) and saved_in(tab) == changed
}

test "in the example, only the family with an earliest start and a suggestion can move up" {
  tab = open_tab("/")
  expect tab.count(css(".suggestion")) == 3
  expect text_of(tab, ".family:has(.move-up) h3, .move-up b")
    == "Ava | Mon, Mar 8, 2027 | Thu, Apr 15, 2027"
}
