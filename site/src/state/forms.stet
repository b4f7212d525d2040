// Which form is open, if any.
import ../rules/calendar { Day }
import ../rules/entry { Role }
import ../rules/hour_sets { SetId }
import ../rules/roster { Person }

// A form holds its person as they were when it opened, so it stays open whatever another tab does.
pub type Form =
  | new_person(Role)
  | details(Person)
  | hours(Person, SetId)
  | change(Person, day: Day?)
  | closures
  | license
  | first_license
  | restore

pub var current: Form? = none

pub fn open(form: Form) { @current = form }

pub fn close() { @current = none }
