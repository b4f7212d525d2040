import ./people { Child }
import ./samples { between, child, day, helper_for, small_daycare, spring, workweek }

const all_day = between(workweek, 800, 1700)
const noah = child("Noah", "2025-03-17", all_day)

fn first_openings(booked: List<Child>) -> List<Opening> {
  forecast = Forecast(small_daycare(booked), spring)
  milestones_in(forecast)[0].openings(forecast)
}

test "milestones are in order, and leave out a birthday after a child has gone" {
  leo = child("Leo", "2025-05-01", all_day, from: "2027-03-02", until: "2027-04-30")
  mia = child("Mia", "2024-04-01", all_day)
  daycare = small_daycare([noah, leo, mia], helper_for(all_day, until: "2027-06-01"))
  expect milestones_in(Forecast(daycare, spring)).map(it => (it.day, it.kind)) == [
    (day("2027-03-02"), Kind.starts),
    (day("2027-03-17"), Kind.outgrows_infancy),
    (day("2027-04-01"), Kind.turns_three),
    (day("2027-04-30"), Kind.leaves(true)),
    (day("2027-06-01"), Kind.helper_leaves),
  ]
}

test "a birthday opens only the hours in which there's room for another child" {
  mornings = child("Owen", "2023-01-01", between(workweek, 800, 1200))
  expect first_openings([noah, mornings])
    == [Opening { for_infant: true, hours: between(workweek, 1200, 1700), narrows_on: none }]
  expect first_openings([noah, child("Owen", "2023-01-01", all_day)]).is_empty()
}

test "an opening says when a later booking takes it back" {
  theo = child("Theo", "2027-01-01", all_day, from: "2027-06-01")
  expect first_openings([noah, theo]).map(it => it.narrows_on) == [some(Int(day("2027-06-01")))]
}

test "an older child's leaving doesn't open a place for an infant if those are full" {
  owen = child("Owen", "2023-01-01", all_day, until: "2027-03-03")
  expect first_openings([noah, owen])
    == [Opening { for_infant: false, hours: all_day, narrows_on: none }]
}
