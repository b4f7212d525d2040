import test_tabs { BrowserTab, css, open_tab }
import ../rules/hours { Hours }
import ../rules/samples { all_day, at, between, changing, child, small_daycare, workweek }
import ./page_helpers { open_with, text_of }

with test_tabs

// Points at the middle of a quarter hour. The example's grid has 44 of them, from 7am.
fn point(tab: BrowserTab, weekday: Str, clock: Int) {
  lane = css(".{weekday} .lane")
  tab.point_at(lane, (F64(at(clock) - 28) + 0.5) * tab.bounding_box(lane).width / 44.0, 10.0)
}

fn hold(tab: BrowserTab, from: (Str, Int), to: (Str, Int)) {
  point(tab, from.0, from.1)
  tab.pointer_down()
  point(tab, to.0, to.1)
}

fn paint(tab: BrowserTab, from: (Str, Int), to: (Str, Int)) {
  hold(tab, from, to)
  tab.pointer_up()
}

fn open_on(name: Str) -> BrowserTab {
  tab = open_tab("/")
  tab.resize(1360, 1000)
  tab.click(css(".person", text: name))
  tab
}

test "a stroke paints, stretches, trims or splits a visit, and it's saved" {
  set_time_limit(120s)
  tab = open_on("Priya")
  paint(tab, ("tuesday", 1145), ("tuesday", 900))
  paint(tab, ("monday", 1445), ("monday", 1545))
  paint(tab, ("friday", 830), ("friday", 945))
  paint(tab, ("wednesday", 1200), ("wednesday", 1200))
  tab.reload()
  tab.click(css(".person", text: "Priya"))
  expect text_of(tab, ".visit").replace(" · Priya", "")
    == "8:30am–4pm | 9am–12pm | 8:30am–12pm | 12:15pm–3pm | 10am–3pm"

  (lane, bar) = (tab.bounding_box(css(".tuesday .lane")), tab.bounding_box(css(".tuesday .visit")))
  expect (bar.x - lane.x - lane.width * 2.0 / 11.0).abs() < 1.0
  expect (bar.width - lane.width * 3.0 / 11.0).abs() < 1.0
}

test "one stroke over several days is one step to undo" {
  set_time_limit(120s)
  tab = open_on("Rosa")
  paint(tab, ("monday", 1200), ("wednesday", 1245))
  expect tab.count(css(".visit")) == 8
  expect text_of(tab, ".verdict p")
    == "Over the limit on all children on Mon, Mar 1, 2027, 12pm–1pm."
  tab.press("ctrl+z")
  expect tab.count(css(".visit")) == 5 and tab.is_disabled("Undo")
  tab.click("Redo")
  expect tab.count(css(".visit")) == 8
}

test "the grid follows a stroke as it's made, and Escape abandons it" {
  set_time_limit(120s)
  tab = open_on("Priya")
  hold(tab, ("friday", 800), ("friday", 700))
  expect tab.name_of(css(".friday .stretch:first-child")).contains("Priya")
  tab.press("escape")
  tab.pointer_up()
  expect text_of(tab, ".friday .visit") == "8:30am–3pm · Priya" and tab.is_disabled("Undo")
}

test "a second finger doesn't end a stroke, and a touch that's canceled paints nothing" {
  set_time_limit(120s)
  tab = open_on("Priya")
  tab.finger_down(css(".tuesday .lane"), 5.0, 10.0)
  tab.finger_move(css(".tuesday .lane"), 100.0, 10.0)
  tab.finger_down(css(".thursday .lane"), 5.0, 10.0, finger: 2)
  tab.finger_up(finger: 2)
  expect tab.count(css(".visit")) == 4
  tab.cancel_touch()
  expect tab.count(css(".visit")) == 3 and tab.is_disabled("Undo")
}

test "a stroke down the week skips a weekday on which she never opens" {
  set_time_limit(120s)
  var daycare = small_daycare([child("Leo", "2026-06-01", Hours {})])
  daycare.open.weekdays = [:monday, :wednesday, :friday]
  tab = open_with(daycare)
  tab.resize(1360, 1000)
  paint(tab, ("monday", 900), ("wednesday", 1145))
  expect text_of(tab, ".day:has(.visit) h3") == "Mon Mar 1 | Wed Mar 3"
}

test "a stroke paints the chosen set, even from a day that has another" {
  set_time_limit(120s)
  schoolchild = child("Ana", "2023-01-01", all_day)
  tab = open_with(small_daycare([
    changing(schoolchild, "2027-09-08", between(workweek, 1500, 1700)),
  ]))
  tab.resize(1360, 1000)
  tab.type("Hours for", "Sep 8, 2027 onward")
  paint(tab, ("monday", 1400), ("friday", 1445))
  expect text_of(tab, ".visit").replace(" · Ana", "")
    == "8am–5pm | 8am–5pm | 2pm–5pm | 2pm–5pm | 2pm–5pm"
  expect tab.texts(css(".other-visit")) == List.filled(2, "2pm–5pm · Sep 8, 2027 onward")

  tab.type("Hours for", "Jan 4, 2027 to Sep 7, 2027")
  paint(tab, ("tuesday", 800), ("friday", 845))
  expect text_of(tab, ".visit").replace(" · Ana", "")
    == "8am–5pm | 9am–5pm | 2pm–5pm | 2pm–5pm | 2pm–5pm"
}
