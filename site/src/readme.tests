// The example in README.md, step by step. It has to work on whatever day it's tried.
import test_tabs { BrowserTab, css, open_blank_tab, wait }
import ./rules/calendar { date_of, next_date_of, weekday_of }
import ./rules/samples { day, workweek }
import ./views/page_helpers { shown_date, text_of }

with test_tabs

fn fill_in(tab: BrowserTab, button: Str, fields: [(Str, Str)]) {
  tab.click(button)
  for (field, text) in fields { tab.type(field, text) }
  tab.click("Save")
}

// These run from a Monday to a Sunday, and include a leap day and the turn of a year.
const dates: List<Text> = [
  "2027-03-01", "2028-02-29", "2027-03-31", "2027-09-30", "2027-12-31", "2028-01-01", "2036-08-31",
]

test "the example works as it's told, on any day" {
  set_time_limit(5m)
  today = day(each(dates))
  tab = open_blank_tab()
  wait(24h * (today - day("2027-03-01")))
  tab.visit("/")
  born = ("Birth or due date", "2023-01-01")
  fill_in(tab, "Start your own", [("All children, alone", "2"), ("Infants, alone", "1")])
  fill_in(tab, "Add a child", [("Child’s name", "Ana"), born])
  expect tab.texts(css(".visit")) == List.filled(5, "7am–6pm · Ana")
  fill_in(tab, "Add a child", [("Child’s name", "Ben"), born, ("From", "3pm")])
  fill_in(tab, "Add a family", [("Child’s name", "Cleo"), born, ("Until", "4pm")])
  soonest = if workweek.has(weekday_of(today)) { Int(today) } else { next_date_of(:monday, today) }
  expect tab.texts(css(".offer strong, .suggestion p"))
    == ["No start date yet", "Or {shown_date(soonest)} if they leave at 3pm on Mon–Fri."]

  friday = next_date_of(:friday, today + 28)
  tab.click("Ben")
  fill_in(tab, "Edit details", [("Last day, if known", "{date_of(friday)}")])
  expect text_of(tab, ".offer strong") == shown_date(friday + 3)
  expect text_of(tab, ".reason").starts_with("Room opens when Ben leaves")

  tab.click("Book Cleo")
  tab.click("Book the place")
  expect text_of(tab, ".person, .family") == "Ana | Ben | Cleo" and tab.count(css(".family")) == 0
  expect text_of(tab, ".verdict p").starts_with("Every quarter hour is within your limits")
}
