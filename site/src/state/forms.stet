// Which form is open, if any.
import ../rules/entry { Role }
import ../rules/roster { PersonId }

pub type Form = new_person(Role) | details(PersonId) | hours(PersonId) | license | restore

pub var current: Form? = none

pub fn open(form: Form) { @current = form }

pub fn close() { @current = none }
