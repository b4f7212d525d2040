// Hours change only where she means to paint them. These need a real layout, so they use Chromium.
import json
import test_tabs { BrowserTab, css, open_blank_tab }
import ../rules/daycare { Daycare }
import ../rules/samples { between, older_child, two_or_four, workweek }

with test_tabs

const all_day = between(workweek, 800, 1700)
const ana = older_child("Ana", all_day)
const cleo = older_child("Cleo", all_day)

fn open_on_phone(daycare: Daycare) -> BrowserTab {
  tab = open_blank_tab()
  tab.add_touch_screen()
  tab.resize(390, 844)
  tab.store(:local, "daycare", json.encode(daycare))
  tab.visit("/")
  tab
}

fn saved(tab: BrowserTab) -> Daycare {
  json.decode<Daycare>(tab.stored(:local, "daycare") else "") catch _ { panic("it can't be read") }
}

test "a swipe up from a strip scrolls the page, and changes no hours" {
  set_time_limit(120s)
  daycare = two_or_four([ana], waiting: [cleo])
  tab = open_on_phone(daycare)
  lane = css(".tuesday .lane")
  tab.finger_down(lane, tab.bounding_box(lane).width / 2.0, 16.0)
  before = tab.bounding_box(lane)
  tab.finger_move(lane, before.width / 2.0, -150.0)
  tab.finger_up()
  expect saved(tab) == daycare
  expect tab.bounding_box(lane).y < before.y - 100.0
}
