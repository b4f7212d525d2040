// Helpers for the page tests, which open on Monday, March 1, 2027.
import json
import test_tabs { BrowserTab, css, open_blank_tab }
import ../rules/daycare { Daycare }

pub fn open_with(daycare: Daycare) -> BrowserTab {
  tab = open_blank_tab()
  tab.store(:local, "daycare", json.encode(daycare))
  tab.visit("/")
  tab
}

pub fn text_of(tab: BrowserTab, selector: Str) -> Text { tab.texts(css(selector)).join(" | ") }

pub fn style_of(tab: BrowserTab, selector: Str) -> Text {
  tab.attribute(css(selector), "style") else panic("it has no style")
}
