import json { Json }
import ./closures { Closure }
import ./daycare { Daycare, OpeningHours, PlanningMonths, have_no_changes }
import ./hours { Hours, has_same_times, is_tidy }
import ./license { License }
import ./people { Attendance, Child, Helper, HoursChange }

// A Daycare as a file holds it. The file may have been edited by hand, so two of its children may
// share an id, which a Daycare doesn't allow.
data Backup {
  license: License,
  open: OpeningHours,
  planning_months: PlanningMonths = 12,
  helper: Helper? = none,
  booked: List<Child> = [],
  waiting: List<Child> = [],
  is_example: Bool = false,
  closures: List<Closure> = [],
}

Backup is Json { is_saved = true }

// Returns none if the file isn't a backup, or has what the page's forms would refuse.
pub fn read_backup(text: Str) -> Daycare? {
  claim match json.try_decode<Backup>(text) {
    some(backup) if backup.license.mistake() is none and have_no_changes(backup.waiting) =>
      result is some(daycare) and holds_all_of(backup, daycare)
    else => result is none
  }

  backup = try json.try_decode<Backup>(text)
  if backup.license.mistake() is not none { return none }
  if not have_no_changes(backup.waiting) { return none }
  restored(backup)
}

// Whether a daycare has the file's settings, and its people in their order, and nobody else.
spec fn holds_all_of(backup: Backup, daycare: Daycare) -> Bool {
  daycare.license == backup.license
    and daycare.open == backup.open
    and daycare.planning_months == backup.planning_months
    and daycare.is_example == backup.is_example
    and daycare.closures == backup.closures
    and are_same_children(backup.booked, daycare.booked)
    and are_same_children(backup.waiting, daycare.waiting)
    and match (backup.helper, daycare.helper) {
      (some(was), some(now)) => now == Helper { ..was, attendance: now.attendance }
        and is_tidied(was.attendance, now.attendance)
      (none, none) => true
      else => false
    }
}

spec fn are_same_children(before: [Child], after: [Child]) -> Bool {
  after.size == before.size and every index, now in after {
    now == Child { ..before[index], id: now.id, attendance: now.attendance }
      and is_tidied(before[index].attendance, now.attendance)
  }
}

spec fn is_tidied(before: Attendance, after: Attendance) -> Bool {
  after == Attendance { ..before, hours: after.hours, changes: after.changes }
    and are_tidied(before.hours, after.hours)
    and after.changes.size == before.changes.size
    and every index, now in after.changes {
      now.day == before.changes[index].day and are_tidied(before.changes[index].hours, now.hours)
    }
}

spec fn are_tidied(before: Hours, after: Hours) -> Bool {
  has_same_times(after, before) and is_tidy(after.visits)
}

fn restored(backup: Backup) -> Daycare {
  require have_no_changes(backup.waiting)
  claim holds_all_of(backup, result)

  var daycare = Daycare(backup.license, backup.open)
  daycare.planning_months = backup.planning_months
  daycare.is_example = backup.is_example
  daycare.closures = backup.closures
  daycare.helper = backup.helper.map(it => Helper { ..it, attendance: tidied(it.attendance) })
  daycare.set_children(
    backup.booked.map(it => Child { ..it, attendance: tidied(it.attendance) }),
    backup.waiting.map(it => Child { ..it, attendance: tidied(it.attendance) }),
  )

  daycare
}

fn tidied(attendance: Attendance) -> Attendance {
  claim is_tidied(attendance, result)

  changes = attendance.changes.map(change => HoursChange { ..change, hours: change.hours.tidied() })
  Attendance { ..attendance, hours: attendance.hours.tidied(), changes }
}
