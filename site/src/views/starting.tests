import json
import test_tabs { css, open_tab }
import ../rules/samples { ava, leo, small_daycare }
import ./page_helpers { open_with, saved_in, set_saved_text, text_of }

with test_tabs

test "starting your own clears the example, and asks for the license" {
  tab = open_tab("/")
  tab.click("Start your own")
  tab.type("All children, alone", "6")
  tab.click("Save")
  tab.reload()
  expect tab.count(css(".person, .family, .event, .welcome")) == 0
  expect tab.count(css(".monday .brick")) == 6

  tab.click("More")
  tab.click("Load the example")
  expect tab.count(css(".person")) == 0
  tab.click("Replace it")
  expect tab.count(css(".person")) == 9
}

test "canceling the license's form doesn't leave her with limits that she never entered" {
  tab = open_tab("/")
  tab.click("Start your own")
  tab.click("Cancel")
  expect tab.is_visible("This is an example daycare.")
}

test "nothing is replaced until a license has been saved, however its form is left" {
  daycare = small_daycare([leo])
  tab = open_with(daycare)
  for button in ["More", "Start over", "Replace it"] { tab.click(button) }
  match each("cancel", "escape", "reload", "mistake") {
    "cancel" => tab.click("Cancel")
    "escape" => tab.press("escape")
    "reload" => tab.reload()
    else => {
      tab.type("Infants, alone", "9")
      tab.click("Save")
    }
  }

  expect saved_in(tab) == daycare
}

test "a backup carries the daycare to another browser, and any other file is refused" {
  set_time_limit(120s)
  tab = open_tab("/")
  tab.click("Book Zoe")
  tab.click("Book the place")
  tab.click("More")
  tab.click("Save a backup")
  backup = tab.downloads()[0]
  expect backup.name == "daycare-2027-03-01.json"

  phone = open_tab("/", browser: "phone")
  phone.add_file("menu.json", "application/json", `{"lunch": "soup"}`.bytes)
  phone.add_file(backup.name, "application/json", backup.body)
  phone.click("More")
  phone.click("Restore a backup")
  phone.drop_files(css(".drop-zone"), ["menu.json"])
  expect phone.is_visible("That file isn’t a backup from this page.")
  expect text_of(phone, ".family h3") == "Ava | Sam | Zoe"
  phone.drop_files(css(".drop-zone"), [backup.name])
  expect text_of(phone, ".family h3") == "Ava | Sam"
  expect text_of(phone, ".family, .stay, .event") == text_of(tab, ".family, .stay, .event")
}

test "saved data that can't be read is reported" {
  tab = open_tab("/")
  set_saved_text(tab, "not json")
  expect text_of(tab, ".alert").starts_with("What was saved in this browser can’t be read")
}

test "saved data in which two children share an id is reported, and isn't worked on" {
  daycare = small_daycare([leo], waiting: [ava])
  tab = open_with(daycare)
  expect text_of(tab, ".alert") == ""
  set_saved_text(tab, json.encode(daycare).replace(`"id":65`, `"id":76`))
  expect text_of(tab, ".alert").starts_with("What was saved in this browser can’t be read")
}
