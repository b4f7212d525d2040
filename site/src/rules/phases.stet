// Splits a child's stay by age group, for the timeline.
import ./calendar { Day, Period }
import ./license { AgeGroup, License }
import ./people { Child }

pub data Phase { key group: AgeGroup, first: Day, last: Day }

pub fn phases_of(license: License, child: Child, start: Day, period: Period) -> List<Phase> {
  var found = List<Phase>()
  for day in max(start, period.first)..=period.last {
    if child.attendance.has_ended_by(day) { break }
    group = license.age_group(child, day)
    if found.last()?.group == group {
      found[found.size - 1].last = day
    } else {
      found.push(Phase { group, first: day, last: day })
    }
  }

  found
}
