// A double click on a button that goes away does just what one click does.
import test_tabs { BrowserTab, css, open_blank_tab, wait }
import ../rules/daycare { Daycare }
import ../rules/samples { all_day, ana, child, cleo, closed, two_or_four }
import ./page_helpers { load, open_with, saved_in, set_saved, text_of }

with test_tabs

const usual = two_or_four([ana], waiting: [cleo])

// Clicks twice at one point of the window, which is some way down a button.
fn click_twice(tab: BrowserTab, button: Str, down: F64 = 0.5) {
  box = tab.bounding_box(button)
  tab.point_at(button, box.width / 2.0, box.height * down)
  for _ in 0..2 {
    tab.pointer_down()
    tab.pointer_up()
    wait(150ms)
  }
}

test "a double click on Book the place books the hours that the question gave" {
  set_time_limit(120s)
  tab = open_with(usual)
  tab.resize(1440, 790)
  tab.click("Book Cleo")
  click_twice(tab, "Book the place")
  placed = child("Cleo", "2023-01-01", all_day, from: "2027-03-01")
  expect saved_in(tab) == two_or_four([ana, placed])
}

test "a double click on Done or Save changes nobody's hours" {
  set_time_limit(120s)
  tab = open_with(usual)
  for (width, height, opener, button) in [
    (1440, 790, "Closures", "Done"),
    (1536, 730, "Edit details", "Save"),
    (1280, 720, "Edit details", "Save"),
    (1920, 950, "Edit details", "Save"),
  ] {
    tab.resize(width, height)
    tab.click(opener)
    click_twice(tab, button)
    expect saved_in(tab) == usual
  }
}

test "a double click on a closure's Remove removes just that one" {
  set_time_limit(120s)
  var daycare = copy usual
  for date in ["2027-04-05", "2027-04-26", "2027-05-17"] { daycare = closed(daycare, date, date) }
  tab = open_with(daycare)
  tab.resize(1400, 900)
  tab.click("Closures")
  click_twice(tab, "Remove Mon, Apr 5, 2027", down: 0.75)
  expect text_of(tab, ".closure span") == "Mon, Apr 26, 2027 | Mon, May 17, 2027"
}

fn open_by(tab: BrowserTab, milestones: [Text]) {
  load(tab, closed(usual, "2027-04-05", "2027-04-05"))
  for opener in milestones { tab.click(opener) }
  if milestones == ["Closures"] {
    for field in ["First date", "Last date"] { tab.type(field, "2027-07-05") }
  }
}

// A dialog is in the middle of the window, so one of these heights puts a strip behind its button.
test "whichever button it's on, and whatever is behind, a double click does what one click does" {
  set_time_limit(5m)
  cases: List<(List<Text>, Text)> = [
    (["Book Cleo"], "Cancel"),
    (["Edit details"], "Remove"),
    (["Type hours"], "Save"),
    (["Change from a date"], "Cancel"),
    (["License"], "Save"),
    (["Closures"], "Add closure"),
    (["More", "Start over"], "Replace it"),
    (["More", "Restore a backup"], "Cancel"),
  ]

  (milestones, button) = cases[each(0..8)]
  tab = open_blank_tab()
  open_by(tab, milestones)
  tab.click(button)
  once = (saved_in(tab), tab.screen())
  for height in 760..1000 by 48 {
    tab.resize(1440, height)
    open_by(tab, milestones)
    click_twice(tab, button)
    expect (saved_in(tab), tab.screen()) == once
  }
}

// These scroll the week to the top of the window, which may bring a strip under the finger.
test "a double tap paints nothing, on a dialog's button or on one that shows the week" {
  set_time_limit(120s)
  (opener, button) = each((some("Closures"), "Done"), (none, "Show Cleo in the week"))
  tab = open_blank_tab()
  tab.add_touch_screen()
  set_saved(tab, usual)
  for height in 760..1040 by 28 {
    tab.resize(390, height)
    tab.visit("/")
    if opener is some(name) { tab.tap(name) }
    tab.hover(button)
    box = tab.bounding_box(button)
    tab.tap(button)
    wait(150ms)

    // The finger comes down a little to one side.
    behind = tab.bounding_box(css(".page"))
    (x, y) = (box.x + box.width / 2.0 - 15.0, box.y + box.height / 2.0)
    tab.finger_down(css(".page"), x - behind.x, y - behind.y)
    tab.finger_up()
    expect saved_in(tab) == usual
  }
}

test "a click on a strip paints if it's elsewhere, or later, and quick presses of Next week count" {
  set_time_limit(120s)
  tab = open_with(usual)
  tab.resize(1440, 790)
  tab.click("Closures")
  click_twice(tab, "Done")
  wait(400ms)
  tab.pointer_down()
  tab.pointer_up()
  expect tab.count(css(".visit")) == 6
  click_twice(tab, "Next week")
  tab.click(css(".monday .lane"))
  expect tab.count(css(".visit")) == 7 and tab.is_visible("Week of Mar 15, 2027")
}
