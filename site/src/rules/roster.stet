// Finds and changes the people in a daycare.
import ./daycare { Daycare }
import ./hours { Hours }
import ./people { Attendance, Child, Helper }

pub type PersonId = helper | child(Int)
pub type Person = helper(Helper) | booked(Child) | waiting(Child)

pub fn Person.id(self) -> PersonId {
  match self {
    :helper(_) => :helper
    :booked(child) | :waiting(child) => :child(child.id)
  }
}

pub fn Person.name(self) -> Text {
  match self {
    :helper(helper) => helper.name
    :booked(child) | :waiting(child) => child.name
  }
}

pub fn Person.attendance(self) -> Attendance {
  match self {
    :helper(helper) => helper.attendance
    :booked(child) | :waiting(child) => child.attendance
  }
}

pub fn everyone(daycare: Daycare) -> List<Person> {
  var all = daycare.booked.map(child => Person.booked(child))
  if daycare.helper is some(helper) { all.push(:helper(helper)) }
  all + daycare.waiting.map(child => Person.waiting(child))
}

pub fn find(daycare: Daycare, id: PersonId) -> Person? {
  everyone(daycare).first_where(person => person.id() == id)
}

pub fn unused_id(daycare: Daycare) -> Int {
  ((daycare.booked + daycare.waiting).map(child => child.id).max() else 0) + 1
}

// Adds someone, or replaces whoever has their id. A child is only ever on one of the two lists.
pub fn put(edit daycare: Daycare, person: Person) {
  match person {
    :helper(helper) => daycare.helper = helper
    :booked(child) => daycare.put_booked(child)
    :waiting(child) => daycare.put_waiting(child)
  }
}

pub fn remove(edit daycare: Daycare, id: PersonId) {
  match id {
    :helper => daycare.helper = none
    :child(number) => daycare.remove_child(number)
  }
}

pub fn change_hours(edit daycare: Daycare, id: PersonId, changed: pure fn(Hours) -> Hours) {
  person = find(daycare, id) else return
  hours = changed(person.attendance().hours)
  put(edit daycare, match person {
    :helper(helper) =>
      :helper(Helper { ..helper, attendance: Attendance { ..helper.attendance, hours } })
    :booked(child) => :booked(child.with_hours(hours))
    :waiting(child) => :waiting(child.with_hours(hours))
  })
}
