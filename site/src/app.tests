import test_tabs { css, open_blank_tab, open_tab }
import ./rules/daycare { Daycare }
import ./rules/license { Limits }
import ./rules/people { Attendance, Child }
import ./rules/samples { between, day, helper_for, small_daycare, workweek }
import ./views/page_helpers { open_with, text_of }

with test_tabs

test "nothing panics, whatever is clicked and typed" {
  set_time_limit(5m)
  open_tab("/").run_random_steps(150)
}

test "whatever has a tooltip can take the focus" {
  tab = open_tab("/")
  expect tab.count(css("[data-tip]")) > 0
  expect tab.count(css("[data-tip]:not(button):not([tabindex])")) == 0
}

test "the page fits a phone" {
  set_time_limit(120s)
  tab = open_tab("/")
  tab.resize(340, 700)
  expect not tab.overflows_horizontally(css("html"))
  tab.click("License")
  expect not tab.overflows_horizontally(css("dialog"))
}

test "the toolbar fits a touch screen, whose buttons are larger" {
  set_time_limit(120s)
  tab = open_blank_tab()
  tab.add_touch_screen()
  tab.visit("/")
  tab.resize(340, 700)
  expect not tab.overflows_horizontally(css("html"))
  expect tab.bounding_box("Undo").y == tab.bounding_box("More").y
}

// Fourteen children fill every place until the first of them leaves, and twenty more are waiting.
fn large_daycare() -> Daycare {
  opening_hours = between(workweek, 700, 1800)
  var daycare = small_daycare([], helper_for(opening_hours))
  daycare.license.with_helper = Limits { children: 14, infants: 4 }
  daycare.planning_months = 36
  for id in 0..34 {
    attendance = Attendance {
      hours: opening_hours,
      first_day: day("2027-01-04"),
      last_day: day("2027-08-27") + id * 35,
    }

    child = Child { id, name: "Child {id}", born: day("2023-01-01") + id * 40, attendance }
    if id < 14 {
      daycare.put_booked(child)
    } else {
      daycare.put_waiting(child.with_hours(between(workweek[..3], 800, 1700)))
    }
  }

  daycare
}

test "a large daycare is planned three years ahead" {
  set_time_limit(120s)
  tab = open_with(large_daycare())
  expect tab.texts(css(".offer strong")) == List.filled(20, "Mon, Aug 30, 2027")
  tab.click("Book Child 14")
  tab.click("Book the place")
  expect text_of(tab, "[data-name='Child 15'] .offer strong") == "Mon, Oct 4, 2027"
}
