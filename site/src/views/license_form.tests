import test_tabs { css, open_tab }
import ../rules/samples { ava, helper_for, leo, mondays, small_daycare }
import ./page_helpers { open_with, text_of }

with test_tabs

// Leo and Ava are both infants, and the helper only comes on Mondays.
const crowded = small_daycare([leo], helper_for(mondays), [ava])

test "each of the license's numbers changes the offer" {
  tab = open_with(crowded)
  for (field, number, offer) in [
    ("Plan ahead (months)", "15", "No start date yet"),
    ("Plan ahead (months)", "16", "Thu, Jun 1, 2028"),
    ("Infants are under (months)", "12", "Mon, May 31, 2027"),
    ("Infants, with a helper", "1", "Tue, Jun 1, 2027"),
    ("Infants, with a helper", "2", "Mon, May 31, 2027"),
    ("Infants, alone", "2", "Mon, Mar 1, 2027"),
  ] {
    tab.click("License")
    tab.type(field, number)
    tab.click("Save")
    expect text_of(tab, ".offer strong") == offer
  }
}

test "limits that make no sense aren't saved" {
  tab = open_with(crowded)
  tab.click("License")
  for number in ["", "-1", "two", "3"] {
    tab.type("Infants, alone", number)
    tab.click("Save")
    expect tab.is_visible("Your license")
  }

  expect text_of(tab, "form .alert") == "The infant limit can’t be above the limit on all children."
  tab.type("All children, alone", "4")
  tab.click("Save")
  expect text_of(tab, "form .alert").starts_with("A limit can’t be lower with a helper.")
}

test "the grid follows the opening hours, and a shorter period" {
  tab = open_with(crowded)
  tab.type("Week shown", "40")
  tab.click("License")
  tab.click("Sat")
  tab.type("From", "6am")
  tab.type("All children, alone", "4")
  tab.type("All children, with a helper", "6")
  tab.type("Plan ahead (months)", "1")
  tab.click("Save")
  expect tab.name_of(css(".saturday .stretch")) == "6am–6pm, alone: 0 of 4 children, 0 of 1 infant"
  expect tab.count(css(".monday .helped .brick")) == 6
  expect text_of(tab, "#week-title") == "Week of Mar 29, 2027"
}

test "saving the form doesn't put back a limit that another tab has lowered" {
  first = open_with(crowded)
  second = open_tab("/")
  first.click("License")
  first.type("Plan ahead (months)", "6")
  second.click("License")
  second.type("Infants, alone", "0")
  second.click("Save")
  first.click("Save")
  expect text_of(first, ".verdict p") == "Over the infant limit on Tue, Mar 2, 2027, 8am–5pm."
  second.click("License")
  expect second.value("Plan ahead (months)") == "6"
}

test "two tabs' changes that make no sense together are shown, and aren't saved" {
  first = open_with(crowded)
  second = open_tab("/")
  first.click("License")
  first.type("Infants, alone", "2")
  second.click("License")
  second.type("All children, alone", "1")
  second.click("Save")
  first.click("Save")
  expect text_of(first, "form .alert")
    == "The infant limit can’t be above the limit on all children."
  expect first.value("All children, alone") == "1"
  first.type("All children, alone", "2")
  first.click("Save")
  expect text_of(second, ".offer strong") == "Mon, Mar 1, 2027"
}
