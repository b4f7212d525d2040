import ./samples { between, child, small_daycare, workweek }

test "children who share an id in a file are told apart, and nothing else changes" {
  twin = child("Ann", "2026-06-01", between(workweek, 800, 1700))
  empty = small_daycare([])
  file = Backup { license: empty.license, open: empty.open, booked: [twin, twin], waiting: [twin] }
  restored = read_backup(json.encode(file))
  expect restored == small_daycare([Child { ..twin, id: 1 }, Child { ..twin, id: 2 }], waiting: [
    Child { ..twin, id: 3 },
  ])
}
