// These tests open the example daycare.
import test_tabs { css, open_tab, wait }
import ./page_helpers { style_of, text_of }

with test_tabs

test "a day shows who's there, against the limits that apply at the time" {
  tab = open_tab("/")
  labels = List.filled_by(
    tab.count(css(".friday .stretch")),
    index => tab.name_of(css(".friday .stretch:nth-child({index + 1})")),
  )
  expect labels == [
    "7am–7:30am, alone: 1 of 5 children, 0 of 2 infants (Owen)",
    "7:30am–8am, alone: 2 of 5 children, 1 of 2 infants (Noah, Owen)",
    "8am–8:30am, alone: 3 of 5 children, 1 of 2 infants (Noah, Mateo, Owen)",
    "8:30am–1pm, with helper: 4 of 7 children, 1 of 3 infants (Noah, Mateo, Priya, Owen)",
    "1pm–3pm, alone: 4 of 5 children, 1 of 2 infants (Noah, Mateo, Priya, Owen)",
    "3pm–4:30pm, alone: 3 of 5 children, 1 of 2 infants (Noah, Mateo, Owen)",
    "4:30pm–5pm, alone: 2 of 5 children, 1 of 2 infants (Noah, Owen)",
    "5pm–5:30pm, alone: 1 of 5 children, 0 of 2 infants (Owen)",
    "5:30pm–6pm, alone: 0 of 5 children, 0 of 2 infants",
  ]
}

test "the keyboard can find out who's there" {
  set_time_limit(120s)
  tab = open_tab("/")
  tab.focus("Edit details")
  tab.press("tab")
  expect tab.is_focused(css(".monday .stretch:first-child"))
  tab.press("right")
  wait(1s)
  expect text_of(tab, "[role=tooltip]")
    == "7:30am–8am, alone: 2 of 5 children, 1 of 2 infants (Noah, Owen)"
  tab.press("tab")
  expect tab.is_focused(css(".tuesday .stretch:first-child"))
}

test "each place is drawn in the color of who has it, or who could" {
  tab = open_tab("/")
  looks = ["infant", "toddler", "preschool", "free-for-any", "free-for-older", "over"]
  expect looks.map(look => tab.count(css(".friday .helped .{look}"))) == [1, 1, 2, 2, 1, 0]
}

test "the limit's line steps up for just the helper's hours" {
  tab = open_tab("/")
  helped = style_of(tab, ".friday .helped")
  expect helped.contains("--limit: 7") and helped.contains("--quarters: 18")
  expect helped.contains("left: 13.63") and helped.contains("width: 40.9")
  expect style_of(tab, ".friday .stretch:first-child").contains("--limit: 5")
}

test "a name is dimmed in the weeks before the child starts, and after they leave" {
  tab = open_tab("/")
  tab.click("Owen leaves, Jun 18, 2027")
  expect text_of(tab, ".person.away") == "Theo"
  tab.click("Next week")
  expect text_of(tab, ".person.away") == "Owen | Theo"
  tab.click("Theo starts, Oct 4, 2027")
  expect text_of(tab, ".person.away") == "Owen"
}
