import test_tabs { css, open_tab }
import ../rules/hours { Hours }
import ../rules/samples {
  all_day, ava, ben, between, changing, child, cleo, helper_changing, helper_for, mornings, noah,
  older_child, small_daycare, two_or_four, workweek,
}
import ./page_helpers { open_with, style_of, text_of }

with test_tabs

test "each birthday and leaving says what it opens, and for whom" {
  tab = open_tab("/")
  expect text_of(tab, ".event h3 span")
    == "Noah turns 2 | Owen leaves | Mateo turns 3 | Isla turns 2 | Theo starts | Wren turns 3"
  expect text_of(tab, ".event:nth-child(1) p")
    == "Makes room for an infant where there was none: Mon–Thu 8am–8:30am and 4pm–5pm."
  expect text_of(tab, ".event:nth-child(1) .badge") == "Fits Ava from Apr 15, 2027"
  expect text_of(tab, ".event:nth-child(2) p")
    == "Makes room for a child of any age where there was none: Wed 9am–1pm. Some or all of it is taken again on Oct 6, 2027."
  expect tab.count(css(".event .badge")) == 1
  tab.click("Fri, Jun 18, 2027")
  expect text_of(tab, "#week-title") == "Week of Jun 14, 2027"
}

test "without Theo's booking, Owen's place goes to Sam" {
  tab = open_tab("/")
  tab.click(css(".person", text: "Theo"))
  tab.click("Edit details")
  tab.click("Remove")
  expect text_of(tab, ".event:nth-child(2) .badge") == "Fits Sam from Jun 21, 2027"
}

test "a birthday names a family that asked to start on that day, or later" {
  for (from, badge) in [("2027-03-17", "Mar 17, 2027"), ("2027-04-01", "Apr 1, 2027")] {
    tab = open_with(small_daycare([noah], waiting: [
      child("Ava", "2026-10-01", all_day, from: from),
    ]))
    expect text_of(tab, ".event .badge") == "Fits Ava from {badge}"
  }
}

test "a helper who raises no limit isn't said to let a family in" {
  var daycare = small_daycare([noah], helper_for(all_day, from: "2027-03-18"), [ava])
  daycare.license.with_helper = daycare.license.alone
  tab = open_with(daycare)
  expect text_of(tab, ".event:has(.badge) h3 span") == "Noah turns 2"
  expect text_of(tab, ".reason").starts_with("Room opens when Noah turns 2 on Mar 17. ")
}

test "a helper who comes for two days opens just those" {
  booked = [older_child("Ana", all_day, until: "2027-06-08"), ben]
  rosa = helper_for(all_day, from: "2027-06-07", until: "2027-06-08")
  tab = open_with(two_or_four(booked, rosa, [cleo]))
  expect tab.texts(css(".event :is(h3 span, p)")) == [
    "Rosa starts",
    "Makes room for a child of any age where there was none: Mon, Tue 8am–5pm.",
    "Ana leaves",
    "Makes room for a child of any age where there was none: Mon–Fri 8am–5pm.",
    "Rosa leaves",
    "After this day, your limits for working alone apply.",
  ]
  expect text_of(tab, ".offer strong") == "Mon, Jun 7, 2027"
  expect text_of(tab, ".reason").starts_with("Room opens when Ana leaves on Jun 8. ")
}

test "the timeline draws each stay by age group" {
  tab = open_tab("/")
  expect text_of(tab, ".stay .name")
    == "Theo | Isla | Noah | Wren | Mateo | Priya | Hana | Owen | Ava | Zoe"
  expect tab.name_of(css("[data-name=Noah] .phase.infant")) == "Infant, Mar 1, 2027 to Apr 14, 2027"
  expect tab.name_of(css("[data-name=Owen] .phase")) == "3 and up, Mar 1, 2027 to Jun 18, 2027"
  expect tab.name_of(css("[data-name=Ava] .phase")) == "Infant, Apr 15, 2027 to Feb 29, 2028"

  // Noah's birthday is 45 days into a timeline of 53 weeks.
  expect style_of(tab, "[data-name=Noah] .phase.toddler").contains("left: 12.129")
}

test "the timeline marks each change in a stay, the helper's too" {
  leaver = child("Leo", "2026-06-01", all_day, until: "2027-06-30")
  leo = changing(changing(leaver, "2027-04-15", mornings), "2027-07-01", all_day)
  rosa = helper_changing(helper_for(all_day), "2027-07-12", Hours {})
  tab = open_with(small_daycare([leo], rosa))
  expect tab.name_of(css("[data-name=Leo] .change-mark")) == "From Apr 15, 2027: Mon–Fri 8am–12pm"
  expect style_of(tab, "[data-name=Leo] .change-mark").contains("left: 12.129")
  expect tab.name_of(css("[data-name=Rosa] .change-mark"))
    == "From Jul 12, 2027: Away, with no hours"
}

test "with no children, there's a timeline only if the helper's hours change" {
  rosa = helper_for(all_day)
  (helper, count) = each((rosa, 0), (helper_changing(rosa, "2027-07-12", Hours {}), 1))
  expect open_with(small_daycare([], helper)).count(css(".timeline")) == count
}

test "a leaving that opens other hours for an infant than for an older child says both" {
  tab = open_with(two_or_four([
    older_child("Ana", all_day, until: "2027-06-30"),
    older_child("Ben", mornings),
    child("Dev", "2026-10-01", between(workweek, 1200, 1700), from: "2027-01-04"),
  ]))
  expect tab.texts(css(".event :is(h3 span, p)")) == [
    "Ana leaves",
    "Makes room for an infant where there was none: Mon–Fri 8am–12pm.",
    "Makes room for an older child where there was none: Mon–Fri 8am–5pm.",
  ]
}

test "a birthday at 18 months lets an infant in, unless the places for all children are full" {
  var daycare = two_or_four([child("Ana", "2025-10-31", all_day, from: "2026-01-01")], waiting: [
    child("Cleo", "2026-10-01", all_day, from: "2027-03-01"),
  ])
  daycare.license.infant_months = 18
  tab = open_with(daycare)
  expect text_of(tab, ".offer strong") == "Mon, May 3, 2027"
  expect text_of(tab, ".reason").starts_with("Room opens when Ana turns 18 months on May 1. ")

  daycare.put_booked(child("Ben", "2024-06-15", all_day, from: "2026-01-01"))
  full = open_with(daycare)
  expect text_of(full, ".offer strong") == "No start date yet"
  expect full.texts(css(".event :is(h3 span, h3 button, p)")) == [
    "Ana turns 18 months",
    "Sat, May 1, 2027",
    "One infant fewer is counted, but no hours that were full open up that week.",
    "Ben turns 3",
    "Tue, Jun 15, 2027",
    "This doesn’t change what your license counts.",
  ]
}
