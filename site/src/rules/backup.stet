import json { Json }
import ./daycare { Daycare, OpeningHours, PlanningMonths }
import ./license { License }
import ./people { Child, Helper }

// A Daycare as a file holds it. The file may have been edited by hand, so two of its children may
// share an id, which a Daycare doesn't allow.
data Backup is Json {
  license: License,
  open: OpeningHours,
  planning_months: PlanningMonths = 12,
  helper: Helper? = none,
  booked: List<Child> = [],
  waiting: List<Child> = [],
  is_example: Bool = false,
}

pub fn read_backup(text: Str) -> Daycare? {
  backup = try json.try_decode<Backup>(text)
  var daycare = Daycare(backup.license, backup.open)
  daycare.planning_months = backup.planning_months
  daycare.helper = backup.helper
  daycare.is_example = backup.is_example
  daycare.set_children(backup.booked.map(tidied), backup.waiting.map(tidied))
  daycare
}

fn tidied(child: Child) -> Child { child.with_hours(child.attendance.hours.tidied()) }
