// Helpers for the page tests, which open on Monday, March 1, 2027.
import json
import test_tabs { BrowserTab, css, open_blank_tab, open_tab }
import time { Date }
import ../rules/daycare { Daycare }

const storage_key = "daycare"

pub fn open_with(daycare: Daycare) -> BrowserTab {
  tab = open_blank_tab()
  load(tab, daycare)
  tab
}

pub fn open_on_phone(daycare: Daycare) -> BrowserTab {
  tab = open_blank_tab()
  tab.add_touch_screen()
  tab.resize(390, 844)
  load(tab, daycare)
  tab
}

// Loads the page afresh, in a tab that has been set up already.
pub fn load(tab: BrowserTab, daycare: Daycare) {
  set_saved(tab, daycare)
  tab.visit("/")
}

// A page that's open takes this for another tab's change.
pub fn set_saved(tab: BrowserTab, daycare: Daycare) { set_saved_text(tab, json.encode(daycare)) }

pub fn set_saved_text(tab: BrowserTab, text: Str) { tab.store(:local, storage_key, text) }

// Returns the saved daycare. Its text has to be exact too, so that a default can't hide a lost
// field.
pub fn saved_in(tab: BrowserTab) -> Daycare {
  text = tab.stored(:local, storage_key) else panic("nothing is saved")
  daycare = json.try_decode<Daycare>(text) else panic("what's saved can't be read")
  expect json.encode(daycare) == text
  daycare
}

// Saves a backup, and returns another browser's tab in which it has been restored.
pub fn restored_elsewhere(tab: BrowserTab) -> BrowserTab {
  tab.click("More")
  tab.click("Save a backup")
  phone = open_tab("/", browser: "phone")
  phone.add_file("backup.json", "application/json", tab.downloads()[0].body)
  phone.click("More")
  phone.click("Restore a backup")
  phone.drop_files(css(".drop-zone"), ["backup.json"])
  phone
}

pub fn text_of(tab: BrowserTab, selector: Str) -> Text { tab.texts(css(selector)).join(" | ") }

pub fn style_of(tab: BrowserTab, selector: Str) -> Text {
  tab.attribute(css(selector), "style") else panic("it has no style")
}

// Writes a date as the page should, without calling the page's own code.
pub fn shown_date(number: Int) -> Text {
  date = Date.from_day_number(number)
  weekday = "MonTueWedThuFriSatSun"[date.weekday() * 3 - 3..][..3]
  month = "JanFebMarAprMayJunJulAugSepOctNovDec"[date.month * 3 - 3..][..3]
  "{weekday}, {month} {date.day}, {date.year}"
}
