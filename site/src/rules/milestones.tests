import ./samples { all_day, child, day, helper_for, noah, small_daycare, spring }

test "milestones are in order, and leave out a birthday after a child has gone" {
  leo = child("Leo", "2025-05-01", all_day, from: "2027-03-02", until: "2027-04-30")
  mia = child("Mia", "2024-04-01", all_day)
  daycare = small_daycare([noah, leo, mia], helper_for(all_day, until: "2027-06-01"))
  expect milestones_in(daycare, spring).map(it => (it.day, it.kind)) == [
    (day("2027-03-02"), Kind.starts),
    (day("2027-03-17"), Kind.outgrows_infancy),
    (day("2027-04-01"), Kind.turns_three),
    (day("2027-04-30"), Kind.leaves(true)),
    (day("2027-06-01"), Kind.helper_leaves),
  ]
}
