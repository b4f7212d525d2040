// Finds and changes the people in a daycare.
import ./daycare { Daycare }
import ./hours { Hours }
import ./people { Attendance, Child, Helper }

pub type PersonId = helper | child(Int)
pub type Person = helper(Helper) | booked(Child) | waiting(Child)

pub fn Person.id(self) -> PersonId {
  match self {
    :helper(_) => :helper
    :booked(child) | :waiting(child) => :child(child.id)
  }
}

pub fn Person.name(self) -> Text {
  match self {
    :helper(helper) => helper.name
    :booked(child) | :waiting(child) => child.name
  }
}

pub fn Person.attendance(self) -> Attendance {
  match self {
    :helper(helper) => helper.attendance
    :booked(child) | :waiting(child) => child.attendance
  }
}

pub fn everyone(daycare: Daycare) -> List<Person> {
  var all = daycare.booked.map(child => Person.booked(child))
  if daycare.helper is some(helper) { all.push(:helper(helper)) }
  all + daycare.waiting.map(child => Person.waiting(child))
}

pub fn find(daycare: Daycare, id: PersonId) -> Person? {
  everyone(daycare).first_where(person => person.id() == id)
}

pub fn change_hours(edit daycare: Daycare, id: PersonId, changed: pure fn(Hours) -> Hours) {
  change_attendance(edit daycare, id, it => it.hours = changed(it.hours))
}

fn change_attendance(edit daycare: Daycare, id: PersonId, change: pure fn(edit Attendance)) {
  match id {
    :helper => if edit daycare.helper is some(helper) { change(edit helper.attendance) }
    :child(number) => change_child(edit daycare, number, child => change(edit child.attendance))
  }
}

fn change_child(edit daycare: Daycare, id: Int, change: pure fn(edit Child)) {
  if edit daycare.booked.first_where(it => it.id == id) is some(child) { change(edit child) }
  if edit daycare.waiting.first_where(it => it.id == id) is some(child) { change(edit child) }
}
