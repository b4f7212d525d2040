// A booked start or change of hours at the period's end, whose first week is under a closure.
import test_tabs { css }
import ../rules/hours { Hours }
import ../rules/people { Child }
import ../rules/samples {
  all_day, ana, ben, between, changing, child, cleo, closed, helper_changing, helper_for, mondays,
  older_child, two_or_four, workweek,
}
import ./page_helpers { open_with, saved_in, set_saved, text_of }

with test_tabs

fn late_starter(hours: Hours, from: Str) -> Child { child("Dev", "2023-01-01", hours, from: from) }

test "a place stays held when she closes on its first day" {
  daycare = two_or_four([ana, late_starter(mondays, "2028-09-04")], waiting: [cleo])
  tab = open_with(closed(daycare, "2028-09-04", "2028-09-04"))
  expect tab.texts(css(".offer strong, .reason, .suggestion p")) == [
    "No start date yet",
    "No lasting place opens in your planning period. Dev’s is held from Sep 4, 2028. Cleo would put you over the limit on all children as late as Mon, Sep 11, 2028, 8am–5pm.",
    "Or Tue, Mar 2, 2027 if they do without Monday.",
  ]
}

test "a held place is in nobody's way if there's room by its first open date" {
  leaver = older_child("Ana", all_day, until: "2028-09-08")
  daycare = two_or_four([leaver, late_starter(mondays, "2028-09-04")], waiting: [cleo])
  tab = open_with(closed(daycare, "2028-09-04", "2028-09-04"))
  expect text_of(tab, ".offer strong") == "Mon, Mar 1, 2027"
}

test "hours that are taken up again in a closure stay held, but not against a stay that's over" {
  (last_day, start) = each((none, "No start date yet"), (some("2027-08-27"), "Tue, Jun 1, 2027"))
  away = changing(changing(ana, "2027-06-01", Hours {}), "2027-09-01", all_day)
  var daycare = two_or_four([away, ben], waiting: [older_child("Cleo", all_day, until: last_day)])
  daycare.planning_months = 4
  tab = open_with(closed(daycare, "2027-08-30", "2027-09-10"))
  expect text_of(tab, ".offer strong") == start
}

test "the warning names the first open date of a start that breaks a limit" {
  visitor = older_child("Cleo", between(workweek, 1700, 1800), until: "2027-04-30")
  daycare = two_or_four([ana, ben, late_starter(all_day, "2028-07-03")], waiting: [visitor])
  tab = open_with(closed(daycare, "2028-07-03", "2028-07-07"))
  expect text_of(tab, ".verdict p")
    == "Over the limit on all children on Mon, Jul 10, 2028, 8am–5pm."
  expect text_of(tab, ".offer strong, .reason, .suggestion")
    == "No start date yet | Your booked children are over the limit on all children as late as Fri, Jul 14, 2028, 8am–5pm. Fix that first."
}

test "a day that the helper gives up in a closure isn't offered" {
  rosa = helper_changing(helper_for(all_day), "2028-08-07", all_day.without_day(:friday))
  tab = open_with(closed(two_or_four([ana, ben], rosa, [cleo]), "2028-08-07", "2028-08-11"))
  expect tab.texts(css(".verdict p, .offer strong, .suggestion p")) == [
    "Every quarter hour is within your limits through Aug 13, 2028.",
    "No start date yet",
    "Or Mon, Mar 1, 2027 if they do without Friday.",
  ]
}

test "neither a start nor a move up is booked into a place that another tab has held since" {
  button = each("Book Cleo", "Book Cleo to do without Tuesday, and move up later")
  leaver = older_child("Ben", between([:tuesday], 800, 1700), until: "2027-08-31")
  var daycare = closed(two_or_four([ana, leaver], waiting: [cleo]), "2028-09-04", "2028-09-08")
  tab = open_with(daycare)
  tab.click(button)
  daycare.put_booked(late_starter(between([:tuesday], 800, 1700), "2028-09-04"))
  set_saved(tab, daycare)
  tab.click("Book the place")
  expect tab.is_visible("Things have changed since that offer, so it wasn’t booked.")
  expect saved_in(tab) == daycare
}

test "Show me goes to a broken limit that's past the period, and the way back is by its last week" {
  daycare = two_or_four([ana, ben, late_starter(all_day, "2028-07-03")])
  tab = open_with(closed(daycare, "2028-07-03", "2028-07-18"))
  expect tab.count(css(".marker")) == 1
  tab.click("Show me")
  expect text_of(tab, ".day:has(.danger):not(.outside) h3")
    == "Wed Jul 19 | Thu Jul 20 | Fri Jul 21"
  expect tab.is_disabled("Next week") and tab.count(css(".marker")) == 0
  tab.click("Previous week")
  expect text_of(tab, "#week-title") == "Week of Jul 3, 2028"
}

test "a family's hours are marked in red where a place is held past the period" {
  daycare = two_or_four([ana, late_starter(mondays, "2028-09-04")], waiting: [cleo])
  tab = open_with(closed(daycare, "2028-09-04", "2028-09-04"))
  tab.click("Show Cleo in the week")
  expect text_of(tab, ".day:has(.clash) h3") == "Mon Sep 11"
}
