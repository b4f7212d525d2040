// Hours change only where she means to paint them. These need a real layout, so they use Chromium.
import json
import test_tabs { BrowserTab, css, open_blank_tab }
import ../rules/daycare { Daycare }
import ../rules/hours { Hours }
import ../rules/samples { between, older_child, two_or_four, workweek }

with test_tabs

const all_day = between(workweek, 800, 1700)
const ana = older_child("Ana", all_day)
const cleo = older_child("Cleo", all_day)

fn open_on_phone(daycare: Daycare) -> BrowserTab {
  tab = open_blank_tab()
  tab.add_touch_screen()
  tab.resize(390, 844)
  tab.store(:local, "daycare", json.encode(daycare))
  tab.visit("/")
  tab
}

fn bring_to_middle(tab: BrowserTab, target: Str) {
  tab.hover(target)
  tab.scroll_by(target, 0.0, tab.bounding_box(target).y - 420.0)
}

fn saved(tab: BrowserTab) -> Daycare {
  json.decode<Daycare>(tab.stored(:local, "daycare") else "") catch _ { panic("it can't be read") }
}

test "a swipe up from a strip scrolls the page, and changes no hours" {
  set_time_limit(120s)
  daycare = two_or_four([ana], waiting: [cleo])
  tab = open_on_phone(daycare)
  lane = css(".tuesday .lane")
  tab.finger_down(lane, tab.bounding_box(lane).width / 2.0, 16.0)
  before = tab.bounding_box(lane)
  tab.finger_move(lane, before.width / 2.0, -150.0)
  tab.finger_up()
  expect saved(tab) == daycare
  expect tab.bounding_box(lane).y < before.y - 100.0
}

// Puts a finger on 12:30pm at the foot of Tuesday's strip, and slides it by each step in turn.
fn slide(tab: BrowserTab, steps: [(F64, F64)]) {
  lane = css(".tuesday .lane")
  bring_to_middle(tab, lane)
  var x = tab.bounding_box(lane).width * 22.5 / 44.0, y = 32.0
  tab.finger_down(lane, x, y)
  for (right, down) in steps {
    x += right
    y += down
    tab.finger_move(lane, x, y)
  }

  tab.finger_up()
}

test "no drag of a finger that sets off up or down changes any hours, wherever it goes next" {
  set_time_limit(120s)
  daycare = two_or_four([ana], waiting: [cleo])
  tab = open_on_phone(daycare)
  for (right, down) in [(0.0, 12.0), (0.0, 40.0), (-30.0, 50.0), (30.0, 150.0)] {
    for sign in [-1.0, 1.0] {
      for then_right in [0.0, 100.0] {
        slide(tab, [(right, down * sign), (then_right, 0.0)])
        expect saved(tab) == daycare
      }
    }
  }
}

test "a tap paints its own quarter hour, and a drag that sets off sideways may go on to other days" {
  set_time_limit(120s)
  tab = open_on_phone(two_or_four([ana]))
  quarter = tab.bounding_box(css(".tuesday .lane")).width / 44.0
  row = tab.bounding_box(css(".day.tuesday")).height
  strokes: List<(List<(F64, F64)>, Hours)> = [
    ([], between([:tuesday], 1230, 1245)),
    ([(0.0, 9.0)], between([:tuesday], 1230, 1245)),
    ([(quarter, 0.0)], between([:tuesday], 1230, 1300)),
    ([(quarter * 4.0, -12.0)], between([:tuesday], 1230, 1345)),
    ([(quarter * 4.0, 0.0), (0.0, row)], between([:tuesday, :wednesday], 1230, 1345)),
    ([(quarter * -4.0, 0.0), (quarter * 4.0, -row)], between([:monday, :tuesday], 1230, 1245)),
  ]

  for (steps, erased) in strokes {
    slide(tab, steps)
    expect saved(tab).booked == [ana.with_hours(all_day.minus(erased))]
    tab.press("ctrl+z")
  }
}
