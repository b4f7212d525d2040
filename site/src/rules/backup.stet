import json { Json }
import ./daycare { Daycare, OpeningHours, PlanningMonths }
import ./hours { has_same_times, is_tidy }
import ./license { License }
import ./people { Attendance, Child, Helper }

// A Daycare as a file holds it. The file may have been edited by hand, so two of its children may
// share an id, which a Daycare doesn't allow.
data Backup {
  license: License,
  open: OpeningHours,
  planning_months: PlanningMonths = 12,
  helper: Helper? = none,
  booked: List<Child> = [],
  waiting: List<Child> = [],
  is_example: Bool = false,
}

Backup is Json { is_saved = true }

// Returns none if the file isn't a backup, or has limits that the license's form would refuse.
pub fn read_backup(text: Str) -> Daycare? {
  claim match json.try_decode<Backup>(text) {
    some(backup) if backup.license.mistake() is none =>
      result is some(daycare) and holds_all_of(backup, daycare)
    else => result is none
  }

  backup = try json.try_decode<Backup>(text)
  if backup.license.mistake() is not none { return none }
  restored(backup)
}

// Whether a daycare has the file's settings, and its people in their order, and nobody else.
spec fn holds_all_of(backup: Backup, daycare: Daycare) -> Bool {
  daycare.license == backup.license
    and daycare.open == backup.open
    and daycare.planning_months == backup.planning_months
    and daycare.is_example == backup.is_example
    and are_same_children(backup.booked, daycare.booked)
    and are_same_children(backup.waiting, daycare.waiting)
    and match (backup.helper, daycare.helper) {
      (some(was), some(now)) => now == Helper { ..was, attendance: now.attendance }
        and is_tidied(was.attendance, now.attendance)
      (none, none) => true
      else => false
    }
}

spec fn are_same_children(before: [Child], after: [Child]) -> Bool {
  after.size == before.size and every index, now in after {
    now == Child { ..before[index], id: now.id, attendance: now.attendance }
      and is_tidied(before[index].attendance, now.attendance)
  }
}

spec fn is_tidied(before: Attendance, after: Attendance) -> Bool {
  after == Attendance { ..before, hours: after.hours }
    and has_same_times(after.hours, before.hours)
    and is_tidy(after.hours.visits)
}

fn restored(backup: Backup) -> Daycare {
  claim holds_all_of(backup, result)

  var daycare = Daycare(backup.license, backup.open)
  daycare.planning_months = backup.planning_months
  daycare.is_example = backup.is_example
  daycare.helper = backup.helper.map(it => Helper { ..it, attendance: tidied(it.attendance) })
  daycare.set_children(
    backup.booked.map(it => Child { ..it, attendance: tidied(it.attendance) }),
    backup.waiting.map(it => Child { ..it, attendance: tidied(it.attendance) }),
  )

  daycare
}

fn tidied(attendance: Attendance) -> Attendance {
  claim is_tidied(attendance, result)

  Attendance { ..attendance, hours: attendance.hours.tidied() }
}
