import test_tabs { css }
import ../rules/samples { all_day, between, changing, child, small_daycare, workweek }
import ./page_helpers { open_with, saved_in, set_saved, text_of }

with test_tabs

const unchanged = child("Ana", "2023-01-01", all_day)
const ana_at_school = changing(unchanged, "2027-09-08", between(workweek, 1500, 1700))

test "the brush follows the shown week until she chooses a set" {
  tab = open_with(small_daycare([ana_at_school, child("Ben", "2023-01-01", all_day)]))
  expect text_of(tab, "#hours-for option") == "Jan 4, 2027 to Sep 7, 2027 | Sep 8, 2027 onward"
  tab.type("Week shown", "30")
  expect tab.value("Hours for") == "1" and tab.count(css(".other-visit")) == 0

  tab.type("Hours for", "Jan 4, 2027 to Sep 7, 2027")
  expect text_of(tab, "#week-title") == "Week of Mar 1, 2027"
  tab.type("Week shown", "30")
  expect text_of(tab, ".monday .visit, .monday .other-visit")
    == "8am–5pm · Jan 4, 2027 to Sep 7, 2027 | 3pm–5pm · Ana"
  tab.click("Ben")
  expect text_of(tab, ".set-picker") == "Hours for Jan 4, 2027 onward"
}

test "typed hours go to the chosen set, whose dates the form shows" {
  tab = open_with(small_daycare([ana_at_school]))
  tab.type("Hours for", "Sep 8, 2027 onward")
  tab.click("Type hours")
  expect text_of(tab, "form .muted") == "Sep 8, 2027 onward: Mon–Fri 3pm–5pm"
  tab.click("Save")
  expect saved_in(tab)
    == small_daycare([changing(unchanged, "2027-09-08", between(workweek, 700, 1800))])
}

test "hours that were typed for a change that another tab has removed go nowhere" {
  tab = open_with(small_daycare([ana_at_school]))
  tab.type("Hours for", "Sep 8, 2027 onward")
  tab.click("Type hours")
  without_change = small_daycare([unchanged])
  set_saved(tab, without_change)
  tab.click("Save")
  expect text_of(tab, "form .alert").starts_with("Another tab has moved or removed that change")
  expect saved_in(tab) == without_change
}

test "the grid grows to show a change's hours that are outside her opening hours" {
  tab = open_with(small_daycare([
    changing(unchanged, "2027-03-02", between([:saturday], 600, 900)),
  ]))
  expect text_of(tab, ".saturday .visit") == "6am–9am · Ana"
}

test "on a phone, the set's dates stay in sight at the end of the week" {
  set_time_limit(120s)
  tab = open_with(small_daycare([ana_at_school]))
  tab.resize(340, 500)
  tab.type("Hours for", "Sep 8, 2027 onward")
  tab.hover(css(".friday .lane"))
  expect 0.0 <= tab.bounding_box("Hours for").y < 400.0
  expect not tab.overflows_horizontally(css("html"))
}
