import ./drawn
import ./hours { Hours }
import ./samples {
  all_day, between, changing, child, closed, day, helper_for, mondays, small_daycare,
}

test "children who share an id in a file are told apart, and nothing else changes" {
  twin = child("Ann", "2026-06-01", all_day)
  empty = small_daycare([])
  file = Backup { license: empty.license, open: empty.open, booked: [twin, twin], waiting: [twin] }
  restored = read_backup(json.encode(file))
  expect restored == small_daycare([Child { ..twin, id: 1 }, Child { ..twin, id: 2 }], waiting: [
    Child { ..twin, id: 3 },
  ])
}

// This fails if Daycare gains a field that Backup lacks, or the other way round.
test "a backup has just the fields that a daycare has" (daycare: Daycare) {
  file = json.encode(daycare)
  expect json.encode(json.decode<Backup>(file)) == file
}

test "a daycare comes back from its backup with only its ids changed" (seed: u64) {
  set_time_limit(120s)
  saved = drawn.scene(seed).daycare
  var renumbered = copy saved
  renumbered.set_children(saved.booked, saved.waiting)
  expect read_backup(json.encode(saved)) == renumbered
}

test "visits that overlap in a file are joined, for the helper too" {
  visits = between([:monday], 1100, 1700).visits + between([:monday], 800, 1200).visits
  file = json.encode(
    small_daycare([child("Ann", "2026-06-01", Hours { visits })], helper_for(Hours { visits }))
  )
  daycare = read_backup(file)
  expect daycare?.booked.first()?.attendance.hours == mondays
  expect daycare?.helper?.attendance.hours == mondays
}

test "a file is refused if a helper would lower a limit" {
  var daycare = small_daycare([])
  daycare.license.with_helper.infants = 0
  expect read_backup(json.encode(daycare)) is none
}

test "a backup from before there were changes of hours is restored" {
  file = """
    \{"license":\{"infant_months":24,"alone":\{"children":2,"infants":1},
    "with_helper":\{"children":3,"infants":2}},"open":\{"weekdays":["monday"],"from":28,"to":72},
    "planning_months":12,"helper":null,"booked":[\{"id":1,"name":"Ann","born":20605,"attendance":
    \{"hours":\{"visits":[\{"weekday":"monday","from":32,"to":68}]},"first_day":20822,
    "last_day":null},"note":""}],"waiting":[],"is_example":false}
    """
  ann = Child { ..child("Ann", "2026-06-01", mondays), id: 1 }
  expect read_backup(file)?.booked == [ann] and json.decode<Daycare>(file).booked == [ann]
}

test "a change's visits are joined too" {
  visits = between([:monday], 1100, 1700).visits + between([:monday], 800, 1200).visits
  ann = changing(child("Ann", "2026-06-01", Hours {}), "2027-04-01", Hours { visits })
  expect read_backup(json.encode(small_daycare([ann])))?.booked.first()?.attendance.changes
    == [HoursChange { day: day("2027-04-01"), hours: mondays }]
}

test "a file is refused if two changes share a day, or a waiting family has one" {
  ann = changing(child("Ann", "2026-06-01", Hours {}), "2027-04-01", Hours {})
  daycare = small_daycare([changing(ann, "2027-04-02", Hours {})])
  file = json.encode(daycare)
  expect read_backup(file) is not none
  expect read_backup(file.replace("{day("2027-04-02")}", "{day("2027-04-01")}")) is none
  waiting = Backup { license: daycare.license, open: daycare.open, waiting: [ann] }
  expect read_backup(json.encode(waiting)) is none
}

test "a backup keeps its closures, and is refused if one has dates that the form would refuse" {
  daycare = closed(small_daycare([]), "2027-12-20", "2027-12-24")
  file = json.encode(daycare)
  expect read_backup(file) == daycare
  for last in [day("2027-12-19"), day("2099-12-31") + 1] {
    expect read_backup(file.replace("{day("2027-12-24")}", "{last}")) is none
  }
}

test "a backup, or saved data, from before there were closures is read" {
  daycare = small_daycare([])
  file = json.encode(daycare).replace(`,"closures":[]`, "")
  expect not file.contains("closures")
  expect read_backup(file) == daycare and json.decode<Daycare>(file) == daycare
}
