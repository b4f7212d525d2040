import ./drawn
import ./roster

test "ever and always holding a quarter hour agree with trying each day" (seed: u64) {
  set_time_limit(120s)
  scene = drawn.busy_week(seed)
  quarter = scene.daycare.open.from
  for attendance in roster.everyone(scene.daycare).map(it => it.attendance()) {
    for first in scene.today + 6..scene.today + 18 {
      var held = List<Bool>()
      for last in first..first + 10 {
        held.push(attendance.holds(last, :monday, quarter))
        expect attendance.ever_holds(first, last, :monday, quarter) == held.has(true)
        expect attendance.always_holds(first, last, :monday, quarter) == not held.has(false)
      }
    }
  }
}
