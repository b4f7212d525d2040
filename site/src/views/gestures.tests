// Hours change only where she means to paint them. These need a real layout, so they use Chromium.
import test_tabs { BrowserTab, css, wait }
import ../rules/daycare { Daycare }
import ../rules/hours { Hours }
import ../rules/samples {
  all_day, ana, between, changing, cleo, helper_for, mondays, older_child, two_or_four,
}
import ./page_helpers { open_on_phone, open_with, saved_in, set_saved }

with test_tabs

fn bring_to_middle(tab: BrowserTab, target: Str) {
  tab.hover(target)
  tab.scroll_by(target, 0.0, tab.bounding_box(target).y - 420.0)
}

test "a swipe up from a strip scrolls the page, and changes no hours" {
  set_time_limit(120s)
  daycare = two_or_four([ana], waiting: [cleo])
  tab = open_on_phone(daycare)
  lane = css(".tuesday .lane")
  tab.finger_down(lane, tab.bounding_box(lane).width / 2.0, 16.0)
  before = tab.bounding_box(lane)
  tab.finger_move(lane, before.width / 2.0, -150.0)
  tab.finger_up()
  expect saved_in(tab) == daycare
  expect tab.bounding_box(lane).y < before.y - 100.0
}

// Puts a finger on 12:30pm at the foot of Tuesday's strip, and slides it by each step in turn.
fn slide(tab: BrowserTab, steps: [(F64, F64)]) {
  lane = css(".tuesday .lane")
  bring_to_middle(tab, lane)
  var x = tab.bounding_box(lane).width * 22.5 / 44.0, y = 32.0
  tab.finger_down(lane, x, y)
  for (right, down) in steps {
    x += right
    y += down
    tab.finger_move(lane, x, y)
  }

  tab.finger_up()
}

test "no drag of a finger that sets off up or down changes any hours, wherever it goes next" {
  set_time_limit(120s)
  daycare = two_or_four([ana], waiting: [cleo])
  tab = open_on_phone(daycare)
  for (right, down) in [(0.0, 12.0), (0.0, 40.0), (-30.0, 50.0), (30.0, 150.0)] {
    for sign in [-1.0, 1.0] {
      for then_right in [0.0, 100.0] {
        slide(tab, [(right, down * sign), (then_right, 0.0)])
        expect saved_in(tab) == daycare
      }
    }
  }
}

test "a tap paints its own quarter hour, and a drag that sets off sideways may go on to other days" {
  set_time_limit(120s)
  tab = open_on_phone(two_or_four([ana]))
  quarter = tab.bounding_box(css(".tuesday .lane")).width / 44.0
  row = tab.bounding_box(css(".day.tuesday")).height
  strokes: List<(List<(F64, F64)>, Hours)> = [
    ([], between([:tuesday], 1230, 1245)),
    ([(0.0, 9.0)], between([:tuesday], 1230, 1245)),
    ([(quarter, 0.0)], between([:tuesday], 1230, 1300)),
    ([(quarter * 4.0, -12.0)], between([:tuesday], 1230, 1345)),
    ([(quarter * 4.0, 0.0), (0.0, row)], between([:tuesday, :wednesday], 1230, 1345)),
    ([(quarter * -4.0, 0.0), (quarter * 4.0, -row)], between([:monday, :tuesday], 1230, 1245)),
  ]

  for (steps, erased) in strokes {
    slide(tab, steps)
    expect saved_in(tab).booked == [ana.with_hours(all_day.minus(erased))]
    tab.press("ctrl+z")
  }
}

const late_thursday = between([:thursday], 1500, 1700)

// From March 4, Ben and Dev both come late on Thursdays, which is over the limit if Ana is there.
fn crowded_thursday(hours: Hours) -> Daycare {
  two_or_four([
    ana.with_hours(hours),
    changing(older_child("Ben", mondays), "2027-03-04", late_thursday),
    changing(older_child("Dev", between([:tuesday], 800, 1700)), "2027-03-04", late_thursday),
  ])
}

// Drags from 3pm to 5pm on Thursday. It keeps to one height in the window, wherever the strip goes.
fn drag_level(tab: BrowserTab, by_finger: Bool = false) {
  lane = css(".thursday .lane")
  tab.hover(lane)
  start = tab.bounding_box(lane)
  for step, quarter in [32.2, 34.0, 37.0, 39.2, 39.5, 39.8] {
    x = start.width * quarter / 44.0
    y = start.y + start.height / 2.0 - tab.bounding_box(lane).y
    if not by_finger {
      tab.point_at(lane, x, y)
      if step == 0 { tab.pointer_down() }
    } else if step == 0 {
      tab.finger_down(lane, x, y)
    } else {
      tab.finger_move(lane, x, y)
    }
  }

  if by_finger { tab.finger_up() } else { tab.pointer_up() }
}

test "a finger that erases the end of a day, and so clears its label, leaves the next day alone" {
  set_time_limit(120s)
  tab = open_on_phone(crowded_thursday(all_day))
  drag_level(tab, by_finger: true)
  expect saved_in(tab) == crowded_thursday(all_day.minus(late_thursday))
}

test "so does the mouse, on a day that has as many labels as fit beside it" {
  set_time_limit(120s)
  tab = open_with(crowded_thursday(all_day))
  tab.resize(1400, 900)
  wait(72h)
  expect tab.count(css(".thursday .day-name small")) == 4
  drag_level(tab)
  expect saved_in(tab) == crowded_thursday(all_day.minus(late_thursday))
}

test "no strip moves under a stroke, whatever makes labels come or go" {
  set_time_limit(120s)
  (width, height) = each((340, 700), (390, 844), (700, 900), (1400, 900))
  var daycare = crowded_thursday(all_day.minus(late_thursday))
  daycare.helper = helper_for(Hours {}, from: "2027-03-04")
  tab = open_with(daycare)
  tab.resize(width, height)
  tab.click("Roll forward")
  lane = css(".thursday .lane")
  bring_to_middle(tab, lane)
  strips = tab.bounding_boxes(css(".lane"))
  tab.point_at(lane, strips[0].width * 42.5 / 44.0, 10.0)
  tab.pointer_down()

  // The stroke brings a label and takes it away.
  for (quarter, labels) in [(35.5, 4), (41.5, 3)] {
    tab.point_at(lane, strips[0].width * quarter / 44.0, 10.0)
    expect tab.count(css(".thursday .day-name small")) == labels
    expect tab.bounding_boxes(css(".lane")) == strips
  }

  // The week is due to roll on, and then another tab takes a label away.
  wait(3s)
  expect tab.bounding_boxes(css(".lane")) == strips
  daycare.helper = helper_for(Hours {})
  set_saved(tab, daycare)
  expect tab.count(css(".thursday .day-name small")) == 2
  expect tab.bounding_boxes(css(".lane")) == strips

  tab.pointer_up()
  expect saved_in(tab).booked[0].attendance.hours
    == all_day.minus(late_thursday).plus(between([:thursday], 1715, 1745))
  wait(2s)
  expect not tab.is_visible("Week of Mar 1, 2027")
}
