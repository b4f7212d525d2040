// Whether a milestone eases one quarter hour. Both an opening and a family's reason ask that, by
// comparing the quarter hour on a date before the milestone with the same weekday after it.
import ./calendar { Day, Weekday, weekday_of }
import ./license { Headcount, License }
import ./milestones { Kind, Milestone }
import ./people { Attendance }

// Two open dates of one weekday, on either side of a milestone. They're a week apart, unless
// closures cover those in between.
pub data DatePair { before: Day, after: Day }

pub fn DatePair.weekday(self) -> Weekday { weekday_of(@after) }

// Whether a milestone has a part in a quarter hour of the later date. It has none if something
// takes it back by then, as when a child's days off are over.
pub fn bears_on(milestone: Milestone, dates: DatePair, quarter: Int) -> Bool {
  (attendance, from, weekday) = (milestone.attendance, milestone.takes_effect(), dates.weekday())
  match milestone.kind {
    // A birthday counts even for a child who then leaves, since it freed the infant's place first.
    :outgrows_infancy => would_have_child(attendance, from, dates, quarter)
    :leaves(_) | :changes_hours(_) => attendance.holds(from - 1, weekday, quarter)
      and not attendance.ever_holds(from, dates.after, weekday, quarter)
    :helper_starts => attendance.always_holds(from, dates.after, weekday, quarter)
    // A change on her first day leaves the credit to her start.
    :helper_changes_hours => attendance.covers(from - 1)
      and not attendance.holds(from - 1, weekday, quarter)
      and attendance.always_holds(from, dates.after, weekday, quarter)
    :turns_three | :starts | :helper_leaves => false
  }
}

// Whether a child would be there on the later date, had they given up no hours after `since`.
pub fn would_have_child(attendance: Attendance, since: Day, dates: DatePair, quarter: Int) -> Bool {
  weekday = dates.weekday()

  // They had the quarter hour then, so they'd have kept it.
  if attendance.holds(since, weekday, quarter) { return true }

  // They start, or take it up, in the meantime. That makes no room, so it isn't undone.
  if attendance.holds(dates.after, weekday, quarter) { return true }

  // They were only on days off then. They had it before, and have it again until they give it up.
  attendance.holds(dates.before, weekday, quarter)
    and attendance.ever_holds(since, dates.after, weekday, quarter)
}

// Whether the helper would be there on the later date, had she taken on no hours after `since`.
pub fn would_have_helper(
  attendance: Attendance,
  since: Day,
  dates: DatePair,
  quarter: Int,
) -> Bool {
  weekday = dates.weekday()

  // She lacked the quarter hour then, so she'd have stayed without it.
  if not attendance.holds(since, weekday, quarter) { return false }

  // She leaves, or gives it up, in the meantime. That makes no room, so it isn't undone.
  if not attendance.holds(dates.after, weekday, quarter) { return false }

  // She counts unless she was only filling in then, so that she lacked it before, and lacks it
  // again until she takes it on.
  attendance.holds(dates.before, weekday, quarter)
    or attendance.always_holds(since, dates.after, weekday, quarter)
}

// Whether this kind of milestone eases a limit that one more child would break.
pub fn eases(kind: Kind, license: License, count: Headcount, for_infant: Bool) -> Bool {
  (wanted, limits) = (count.plus_one(for_infant), license.limits(count))
  (of_children, of_infants) = (wanted.children > limits.children, wanted.infants > limits.infants)
  match kind {
    :outgrows_infancy => of_infants
    :leaves(as_infant) | :changes_hours(as_infant) => of_children or (as_infant and of_infants)
    :helper_starts | :helper_changes_hours => (of_children
        and license.with_helper.children > limits.children)
      or (of_infants and license.with_helper.infants > limits.infants)
    :turns_three | :starts | :helper_leaves => false
  }
}
