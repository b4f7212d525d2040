import test_tabs { css, open_tab, role }
import ../rules/people { Child }
import ../rules/samples {
  all_day, ava, between, changing, child, helper_for, leo, mornings, small_daycare, workweek,
}
import ./page_helpers { open_with, saved_in, set_saved, text_of }

with test_tabs

test "a child, a family and a helper are entered, and the offer follows each" {
  tab = open_with(small_daycare([]))
  for (button, name, born) in [
    ("Add a child", "Noah", "2025-05-12"), ("Add a family", "Ava", "2026-10-01"),
  ] {
    tab.click(button)
    tab.type("Child’s name", name)
    tab.type("Birth or due date", born)
    tab.click("Save")
  }

  expect text_of(tab, ".offer strong") == "Wed, May 12, 2027"
  expect text_of(tab, ".event h3 span") == "Noah turns 2"
  tab.click("Add your helper")
  tab.type("Name", "Rosa")
  tab.click("Save")
  expect text_of(tab, ".offer strong") == "Mon, Mar 1, 2027"
  tab.click("Edit details")
  tab.type("Last day, if known", "2027-04-30")
  tab.click("Save")
  expect text_of(tab, ".offer strong") == "Wed, May 12, 2027"
}

test "each mistake in a form is explained, and a canceled form leaves nothing behind" {
  tab = open_with(small_daycare([]))
  tab.click("Add a child")
  for (field, text, message) in [
    ("Child’s name", "  ", "Enter a name."),
    ("Child’s name", "Noah", "Enter the birth date, or the due date."),
    ("Birth or due date", "1926-05-01", "Check the year of each date."),
    ("Birth or due date", "2027-05-01", "The first day can’t be before the birth date."),
    ("First day", "2030-03-02", "The first day has to be within three years."),
    ("First day", "", "Enter the first day."),
    ("Last day, if known", "2027-07-31", "Enter the first day."),
    ("Until", "7am", "Enter the first day."),
    ("First day", "2027-08-01", "The last day can’t be before the first day."),
    ("Last day, if known", "", "“Until” has to be later than “From”."),
  ] {
    tab.type(field, text)
    tab.click("Save")
    expect text_of(tab, "form .alert") == message
  }

  tab.click("Cancel")
  expect tab.count(css(".person")) == 0
  tab.click("Add a child")
  expect tab.value("Child’s name") == ""
}

test "a leaving date opens a place, and keeps the child's hours" {
  tab = open_with(small_daycare([leo], waiting: [ava]))
  tab.click("Edit details")
  tab.type("Last day, if known", "2027-04-02")
  tab.click("Save")
  expect text_of(tab, "#about")
    == "Leo · 9 months old · turns 2 on Jun 1, 2028 · last day Apr 2, 2027"
  expect text_of(tab, ".offer strong") == "Mon, Apr 5, 2027" and tab.count(css(".visit")) == 5
  expect text_of(tab, ".reason").starts_with("Room opens when Leo leaves on Apr 2.")
}

test "a child can go back to the waiting list, move up it, and be removed" {
  set_time_limit(120s)
  tab = open_with(small_daycare([leo], waiting: [ava]))
  tab.click("Edit details")
  tab.type("Note", "Back in the fall")
  tab.click("Move to the waiting list")
  tab.click("Save")
  expect tab.is_visible("Back in the fall")
  expect text_of(tab, ".family h3") == "Ava | Leo" and tab.count(css(".person")) == 0
  tab.press_in(css(".families > li:last-of-type > button"), "space")
  tab.press("up")
  tab.press("space")
  expect text_of(tab, ".family h3") == "Leo | Ava"
  tab.click("Edit Ava")
  tab.click("Remove")
  expect text_of(tab, ".family h3") == "Leo"
}

test "hours can be typed in place of being painted" {
  for (effect, expected) in [
    ("Use just these hours", "12pm–6pm · Leo"),
    ("Add these hours", "8am–6pm · Leo"),
    ("Erase these hours", "8am–12pm · Leo"),
  ] {
    tab = open_with(small_daycare([leo]))
    tab.click("Type hours")
    tab.click(role(:checkbox, "Tue"))
    tab.type("From", "12pm")
    tab.type("On those days", effect)
    tab.click("Save")
    expect text_of(tab, ".monday .visit") == expected
    expect text_of(tab, ".tuesday .visit") == "8am–5pm · Leo"
  }
}

test "a year that's half typed stops the form, and isn't saved as no date" {
  tab = open_with(small_daycare([leo]))
  tab.click("Edit details")
  tab.type("Last day, if known", "0027-04-02")
  tab.click("Save")
  expect tab.is_visible("Leo’s details") and tab.count(css("input:invalid")) == 1
}

test "moving a child to the waiting list doesn't lose a last day that's half typed" {
  daycare = small_daycare([child("Leo", "2026-06-01", all_day, until: "2027-04-02")])
  tab = open_with(daycare)
  tab.click("Edit details")
  tab.type("Last day, if known", "0027-04-09")
  tab.click("Move to the waiting list")
  tab.click("Save")
  expect saved_in(tab) == daycare
  expect tab.is_visible("Leo’s details")
}

test "no button but Remove changes anything while a field can't be read" {
  set_time_limit(120s)
  daycare = small_daycare([leo], helper_for(all_day), [ava])
  for (buttons, field, text) in [
    ("Edit details", "Last day, if known", "0027-04-02"),
    ("Rosa, Edit details", "Last day, if known", "0027-04-02"),
    ("Edit Ava", "Last day, if known", "0027-04-02"),
    ("License", "Infants, alone", "two"),
  ] {
    for position in 0..Int.max_value() {
      tab = open_with(daycare)
      for button in buttons.split_text(", ") { tab.click(role(:button, button)) }
      tab.type(field, text)
      label = tab.texts(css("dialog button")).get(position) else break
      if label != "Remove" { tab.click(role(:button, label)) }
      expect saved_in(tab) == daycare
      tab.close()
    }
  }
}

test "two tabs can each add a family at the same time" {
  first = open_with(small_daycare([leo]))
  second = open_tab("/")
  for (tab, name) in [(first, "Ava"), (second, "Zoe")] {
    tab.click("Add a family")
    tab.type("Child’s name", name)
    tab.type("Birth or due date", "2026-10-01")
  }

  second.click("Save")
  first.click("Save")
  expect text_of(second, ".person, .family h3") == "Leo | Zoe | Ava"
}

test "adding a helper doesn't replace one that another tab has just added" {
  first = open_with(small_daycare([leo]))
  second = open_tab("/")
  for (tab, name) in [(first, "Maria"), (second, "Rosa")] {
    tab.click("Add your helper")
    tab.type("Name", name)
  }

  second.click("Save")
  first.click("Save")
  expect text_of(second, ".person") == "Leo | Rosa"
  expect text_of(first, "form .alert").starts_with("Another tab has just added a helper")
}

test "saving a form doesn't undo a booking that another tab made while it was open" {
  leaver = child("Leo", "2026-06-01", all_day, until: "2027-04-02")
  first = open_with(small_daycare([leaver], waiting: [ava]))
  second = open_tab("/")
  first.click("Edit Ava")
  first.type("Note", "Call Dad first")
  second.click("Book Ava")
  second.click("Book the place")
  first.click("Save")
  expect text_of(first, "#about").ends_with("starts Apr 5, 2027 · Call Dad first")
  expect text_of(first, ".verdict p").starts_with("Every quarter hour")
}

test "a form isn't saved onto another child who has been given the same id" {
  first = open_with(small_daycare([leo]))
  first.click("Edit details")
  first.type("Last day, if known", "2027-04-02")

  // Another tab restores a backup, which numbers the children afresh.
  restored = small_daycare([Child { ..ava, id: leo.id }, Child { ..leo, id: ava.id }])
  set_saved(first, restored)
  first.click("Save")
  expect saved_in(first) == restored
  expect text_of(first, "form .alert").starts_with("Another tab has removed them")
}

test "what's typed stays in sight if another tab removes the child" {
  first = open_with(small_daycare([leo]))
  first.click("Edit details")
  first.type("Note", "Call Dad first")
  set_saved(first, small_daycare([]))
  expect first.count(css("dialog")) == 1 and first.value("Note") == "Call Dad first"
}

test "the first day that a family wanted doesn't move a booking that another tab has made" {
  leaver = child("Leo", "2026-06-01", all_day, until: "2027-04-02")
  first = open_with(small_daycare([leaver], waiting: [ava]))
  second = open_tab("/")
  first.click("Edit Ava")
  first.type("First day wanted", "2027-03-15")
  second.click("Book Ava")
  second.click("Book the place")
  first.click("Save")
  expect text_of(first, ".verdict p").starts_with("Every quarter hour")
  expect text_of(first, "form .alert").starts_with("Another tab has just booked them")
}

test "saving any form untouched changes nothing" {
  set_time_limit(120s)
  var daycare = small_daycare(
    [
      Child {
        ..child("Leo", "2026-06-01", between([:sunday], 615, 900), until: "2027-04-02"),
        note: "Nuts",
      },
    ],
    helper_for(all_day, from: "2027-03-09", until: "2027-05-31"),
    [Child { ..ava, note: "Call Dad" }, child("Zoe", "2025-06-02", all_day)],
  )
  daycare.planning_months = 4
  daycare.license.infant_months = 18
  tab = open_with(daycare)
  for buttons in ["License", "Leo, Edit details", "Rosa, Edit details", "Edit Ava"] {
    for button in buttons.split_text(", ") { tab.click(role(:button, button)) }
    tab.click("Save")
    expect tab.count(css("dialog")) == 0 and saved_in(tab) == daycare
  }
}

test "a child who goes back to the waiting list asks for the hours that they have today" {
  in_mornings = changing(leo, "2027-03-01", mornings)
  daycare = small_daycare([changing(in_mornings, "2027-03-02", between(workweek, 1500, 1700))])
  tab = open_with(daycare)
  tab.click("Edit details")
  tab.click("Move to the waiting list")
  expect text_of(tab, "form .hint").contains("their changes will go")
  tab.click("Save")
  expect text_of(tab, ".asked") == "Wants Mon–Fri 8am–12pm"
  tab.click("Undo")
  expect saved_in(tab) == daycare
}
