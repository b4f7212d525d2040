import ./drawn
import ./hours { Hours }
import ./samples { between, child, helper_for, small_daycare, workweek }

test "children who share an id in a file are told apart, and nothing else changes" {
  twin = child("Ann", "2026-06-01", between(workweek, 800, 1700))
  empty = small_daycare([])
  file = Backup { license: empty.license, open: empty.open, booked: [twin, twin], waiting: [twin] }
  restored = read_backup(json.encode(file))
  expect restored == small_daycare([Child { ..twin, id: 1 }, Child { ..twin, id: 2 }], waiting: [
    Child { ..twin, id: 3 },
  ])
}

// This fails if Daycare gains a field that Backup lacks, or the other way round.
test "a backup has just the fields that a daycare has" (daycare: Daycare) {
  file = json.encode(daycare)
  expect json.encode(json.decode<Backup>(file)) == file
}

test "a daycare comes back from its backup with only its ids changed" (seed: u64) {
  set_time_limit(120s)
  saved = drawn.scene(seed).daycare
  var renumbered = copy saved
  renumbered.set_children(saved.booked, saved.waiting)
  expect read_backup(json.encode(saved)) == renumbered
}

test "visits that overlap in a file are joined, for the helper too" {
  visits = between([:monday], 1100, 1700).visits + between([:monday], 800, 1200).visits
  file = json.encode(
    small_daycare([child("Ann", "2026-06-01", Hours { visits })], helper_for(Hours { visits }))
  )
  daycare = read_backup(file)
  expect daycare?.booked.first()?.attendance.hours == between([:monday], 800, 1700)
  expect daycare?.helper?.attendance.hours == between([:monday], 800, 1700)
}

test "a file is refused if a helper would lower a limit" {
  var daycare = small_daycare([])
  daycare.license.with_helper.infants = 0
  expect read_backup(json.encode(daycare)) is none
}
