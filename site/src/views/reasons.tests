// The milestones that are named in a family's reason, and that say "Fits", when several come in a
// week.
import test_tabs
import ../rules/daycare { Daycare }
import ../rules/hours { Hours }
import ../rules/people { Child }
import ../rules/samples {
  all_day, between, changing, child, cleo, dev, helper_for, mornings, small_daycare,
}
import ./page_helpers { open_with, text_of }

with test_tabs

const leaving_ana = leaver("Ana", "2027-08-31")
const leaving_ben = leaver("Ben", "2027-09-02")

// Ana is an infant all year here, and Cleo is one until Friday, September 3.
const infant_ana = child("Ana", "2026-06-01", all_day, until: "2027-08-31")
const infant_cleo = child("Cleo", "2025-09-03", all_day)

fn leaver(name: Str, last_day: Str, hours: Hours = all_day) -> Child {
  child(name, "2023-01-01", hours, until: last_day)
}

// Returns the waiting family's start, the first sentence of its reason, and the milestones that fit
// it.
fn told(daycare: Daycare) -> List<Text> {
  tab = open_with(daycare)
  [
    text_of(tab, ".offer strong"),
    text_of(tab, ".reason").cut('.').0,
    text_of(tab, ".event:has(.badge) h3 span"),
  ]
}

test "a leaving that comes after the room was made isn't named" {
  expect told(small_daycare([leaving_ana, leaving_ben], waiting: [cleo]))
    == ["Wed, Sep 1, 2027", "Room opens when Ana leaves on Aug 31", "Ana leaves"]
}

test "two leavings on the same day are named together" {
  expect told(small_daycare([leaving_ana, leaver("Ben", "2027-08-31")], waiting: [cleo])) == [
    "Wed, Sep 1, 2027",
    "Room opens when Ana leaves on Aug 31 and when Ben leaves on Aug 31",
    "Ana leaves | Ben leaves",
  ]
}

test "a later leaving is named if it frees other hours, or makes up for a child who starts" {
  tuesday_afternoons = between([:tuesday], 1200, 1700)
  for daycare in [
    small_daycare(
      [dev, leaving_ana.with_hours(mornings), leaving_ben.with_hours(tuesday_afternoons)],
      none,
      [cleo],
    ),
    small_daycare(
      [child("Dev", "2023-01-01", all_day, from: "2027-09-06"), leaving_ana, leaving_ben],
      none,
      [cleo],
    ),
  ] {
    expect told(daycare) == [
      "Wed, Sep 1, 2027",
      "Room opens when Ana leaves on Aug 31 and when Ben leaves on Sep 2",
      "Ana leaves | Ben leaves",
    ]
  }
}

test "a child's own birthday isn't named after a leaving, even if they start after both" {
  (hours, start) =
    each((all_day, "Wed, Sep 1, 2027"), (between([:tuesday], 800, 1700), "Tue, Sep 7, 2027"))
  expect told(small_daycare([infant_ana], waiting: [infant_cleo.with_hours(hours)]))
    == [start, "Room opens when Ana leaves on Aug 31", "Ana leaves"]
}

test "a leaving takes effect on the day after the last day" {
  (last_day, reason, fitting) = each(
    ("2027-09-02", "when Ana leaves on Sep 2 and when Cleo turns 2 on Sep 3", "Ana leaves"),
    ("2027-09-03", "when Cleo turns 2 on Sep 3", ""),
  )
  leaving = child("Ana", "2026-06-01", all_day, until: last_day)
  expect told(small_daycare([leaving], waiting: [infant_cleo]))
    == ["Fri, Sep 3, 2027", "Room opens {reason}", fitting]
}

test "of a leaving and the helper's start, only the first is named" {
  (helper_starts, reason, fitting) = each(
    ("2027-08-31", "when Rosa starts on Aug 31", "Rosa starts"),
    ("2027-09-02", "when Ana leaves on Aug 31", "Ana leaves"),
  )
  booked: List<Child> = [leaving_ana, dev]
  expect told(small_daycare(booked, helper_for(all_day, from: helper_starts), [cleo]))[1..]
    == ["Room opens {reason}", fitting]
}

test "a family that wants to start later, or leaves that week, fits only the first leaving too" {
  for asking in [
    child("Cleo", "2023-01-01", all_day, from: "2027-10-01"),
    child("Cleo", "2023-01-01", all_day, until: "2027-09-03"),
  ] {
    expect told(small_daycare([leaving_ana, leaving_ben], waiting: [asking]))[2] == "Ana leaves"
  }
}

test "an infant's place doesn't fit a child who'll be older by the time that they want one" {
  asking = child("Cleo", "2025-09-20", all_day, from: "2027-10-01")
  expect told(small_daycare([infant_ana], waiting: [asking]))
    == ["Fri, Oct 1, 2027", "There’s room as soon as they want it", ""]
}

test "of a leaving and a change of hours, only those up to the one that makes room are named" {
  (from, start, reason, fitting) = each(
    ("2027-08-31", "Tue, Aug 31", "when Dev’s hours change on Aug 31", "Dev’s hours change"),
    (
      "2027-09-01",
      "Wed, Sep 1",
      "when Ana leaves on Aug 31 and when Dev’s hours change on Sep 1",
      "Ana leaves | Dev’s hours change",
    ),
    ("2027-09-02", "Wed, Sep 1", "when Ana leaves on Aug 31", "Ana leaves"),
  )
  away = changing(dev, from, Hours {})
  expect told(small_daycare([leaving_ana, away], waiting: [cleo]))
    == ["{start}, 2027", "Room opens {reason}", fitting]
}

test "days off that are over before the full day comes round aren't named" {
  away = changing(dev, "2027-09-01", Hours {})
  expect told(small_daycare([leaving_ben, changing(away, "2027-09-03", all_day)], waiting: [cleo]))
    == ["Wed, Sep 1, 2027", "Room opens when Ben leaves on Sep 2", "Ben leaves"]
}
