import test_tabs { css, open_blank_tab, open_tab, wait }
import ../rules/samples { all_day, between, child, mornings, small_daycare, workweek }
import ./page_helpers { load, open_with, style_of, text_of }

with test_tabs

test "a birthday changes the grid on its own day of the week" {
  tab = open_tab("/")
  tab.click("Noah turns 2, Apr 15, 2027")
  expect text_of(tab, "#week-title") == "Week of Apr 12, 2027"
  expect text_of(tab, ".thursday .milestone") == "Noah turns 2"
  expect tab.name_of(css(".wednesday .stretch:nth-child(2)")).contains("1 of 2 infants")
  expect tab.name_of(css(".thursday .stretch:nth-child(2)")).contains("0 of 2 infants")
}

test "the week rolls to the end of the period, and stops if it's moved by hand" {
  tab = open_tab("/")
  expect tab.is_disabled("Previous week")
  tab.click("Roll forward")
  wait(30s)
  expect text_of(tab, "#week-title") == "Week of Feb 28, 2028" and tab.is_disabled("Next week")
  tab.click("Roll forward")
  tab.type("Week shown", "2")
  wait(5s)
  expect text_of(tab, "#week-title") == "Week of Mar 15, 2027"
  tab.click("Next week")
  expect text_of(tab, "#week-title") == "Week of Mar 22, 2027"
  tab.click("This week")
  expect text_of(tab, "#week-title") == "Week of Mar 1, 2027"
}

test "the calendar shows which days have room, and for whom" {
  noah = child("Noah", "2025-03-17", between(workweek, 700, 1230))
  owen = child("Owen", "2023-01-01", between([:friday], 1215, 1700))
  tab = open_with(small_daycare([noah, owen]))
  looks = ["free-for-older", "free-for-older", "free-for-any", "free-for-any", "full"]
  for row, look in looks {
    expect tab.count(css(".week-column:nth-child(3) .{look}:nth-child({row + 1})")) == 1
  }

  expect text_of(tab, ".verdict p")
    == "Every quarter hour is within your limits through Feb 29, 2028."
}

test "a limit that's broken months from now is reported, and can be seen" {
  ann = child("Ann", "2026-06-01", mornings)
  bea = child(
    "Bea",
    "2026-06-01",
    between([:tuesday], 1145, 1700),
    from: "2027-06-02",
    until: "2027-06-15",
  )
  tab = open_with(small_daycare([ann, bea]))
  expect text_of(tab, ".verdict p") == "Over the infant limit on Tue, Jun 8, 2027, 11:45am–12pm."
  expect tab.count(css(".week-column .over")) == 2 and tab.count(css(".brick.over")) == 0
  tab.click("Show me")
  expect tab.count(css(".brick.over")) == 1 and text_of(tab, ".tuesday .danger") == "Over a limit"
}

test "the planning period moves on overnight" {
  tab = open_with(small_daycare([]))
  wait(16h)
  expect text_of(tab, ".tuesday small") == "Today"
  expect text_of(tab, ".verdict p").ends_with("Mar 1, 2028.")
}

test "a birthday's pin stands over its own week" {
  tab = open_tab("/")
  tab.click("Noah turns 2, Apr 15, 2027")

  // It's 45 days into 53 weeks, which is in the seventh.
  expect style_of(tab, ".pin:first-child").contains("left: 12.129")
  expect tab.count(css(".week-column.shown:nth-child(7)")) == 1
}

// The tests' clock is at 9am in Greenwich, which is still the day before in Hawaii.
test "a birthday comes on the provider's own date, wherever she is" {
  noah = child("Noah", "2025-03-01", all_day)
  for (zone, about) in [
    ("Pacific/Honolulu", "Noah · 23 months old · turns 2 on Mar 1, 2027"),
    ("Pacific/Auckland", "Noah · 2 years old · born Mar 1, 2025"),
  ] {
    tab = open_blank_tab()
    tab.set_time_zone(zone)
    load(tab, small_daycare([noah]))
    expect text_of(tab, "#about") == about
  }
}
