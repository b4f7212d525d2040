// A double click on a button that goes away does just what one click does.
import json
import test_tabs { BrowserTab, css, open_blank_tab, wait }
import ../rules/daycare { Daycare }
import ../rules/samples { between, child, closed, older_child, two_or_four, workweek }
import ./visits { open_with, text_of }

with test_tabs

const all_day = between(workweek, 800, 1700)
const ana = older_child("Ana", all_day)
const usual = two_or_four([ana], waiting: [older_child("Cleo", all_day)])

// Clicks twice at one point of the window, which is some way down a button.
fn click_twice(tab: BrowserTab, button: Str, down: F64 = 0.5) {
  box = tab.bounding_box(button)
  tab.point_at(button, box.width / 2.0, box.height * down)
  for _ in 0..2 {
    tab.pointer_down()
    tab.pointer_up()
    wait(150ms)
  }
}

test "a double click on Book the place books the hours that the question gave" {
  set_time_limit(120s)
  tab = open_with(usual)
  tab.resize(1440, 790)
  tab.click("Book Cleo")
  click_twice(tab, "Book the place")
  cleo = child("Cleo", "2023-01-01", all_day, from: "2027-03-01")
  expect tab.stored(:local, "daycare") == json.encode(two_or_four([ana, cleo]))
}

test "a double click on Done or Save changes nobody's hours" {
  set_time_limit(120s)
  tab = open_with(usual)
  for (width, height, opener, button) in [
    (1440, 790, "Closures", "Done"),
    (1536, 730, "Edit details", "Save"),
    (1280, 720, "Edit details", "Save"),
    (1920, 950, "Edit details", "Save"),
  ] {
    tab.resize(width, height)
    tab.click(opener)
    click_twice(tab, button)
    expect tab.stored(:local, "daycare") == json.encode(usual)
  }
}

test "a double click on a closure's Remove removes just that one" {
  set_time_limit(120s)
  var daycare = copy usual
  for date in ["2027-04-05", "2027-04-26", "2027-05-17"] { daycare = closed(daycare, date, date) }
  tab = open_with(daycare)
  tab.resize(1400, 900)
  tab.click("Closures")
  click_twice(tab, "Remove Mon, Apr 5, 2027", down: 0.75)
  expect text_of(tab, ".closure span") == "Mon, Apr 26, 2027 | Mon, May 17, 2027"
}
