import time { Date }
import ./drawn

test "the timeline gives each day of a stay the child's age group on that day" (seed: u64) {
  set_time_limit(120s)
  scene = drawn.scene(seed)
  (license, period) = (scene.daycare.license, scene.period())
  for child in scene.daycare.booked {
    (first, last) = (child.attendance.first_day, child.attendance.last_day else period.last)
    phases = phases_of(license, child, first, period)
    for day in period.days() {
      months = Date.from_day_number(child.born).months_until(Date.from_day_number(day))
      expected: List<AgeGroup> = if day < first or day > last {
        []
      } else if months < license.infant_months {
        [:infant]
      } else if months < 36 {
        [:toddler]
      } else {
        [:preschool]
      }

      expect phases.filter(it => it.first <= day <= it.last).map(it => it.group) == expected
    }
  }
}
