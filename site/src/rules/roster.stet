// Finds and changes the people in a daycare.
import ./daycare { Daycare, has_same_settings, is_put_in, without }
import ./hour_sets { SetId, repainted }
import ./hours { Hours }
import ./people { Attendance, Child, Helper }

pub type PersonId = helper | child(Int)
pub type Person = helper(Helper) | booked(Child) | waiting(Child)

pub fn Person.id(self) -> PersonId {
  match self {
    :helper(_) => :helper
    :booked(child) | :waiting(child) => :child(child.id)
  }
}

pub fn Person.name(self) -> Text {
  match self {
    :helper(helper) => helper.name
    :booked(child) | :waiting(child) => child.name
  }
}

pub fn Person.attendance(self) -> Attendance {
  match self {
    :helper(helper) => helper.attendance
    :booked(child) | :waiting(child) => child.attendance
  }
}

pub fn Person.with_attendance(self, attendance: Attendance) -> Person {
  claim result.attendance() == attendance
  claim match (self, result) {
    (:helper(was), :helper(now)) => now == Helper { ..was, attendance: now.attendance }
    (:booked(was), :booked(now)) | (:waiting(was), :waiting(now)) => now
      == Child { ..was, attendance }
    else => false
  }

  match self {
    :helper(helper) => :helper(Helper { ..helper, attendance })
    :booked(child) => :booked(Child { ..child, attendance })
    :waiting(child) => :waiting(Child { ..child, attendance })
  }
}

pub fn everyone(daycare: Daycare) -> List<Person> {
  var all = daycare.booked.map(child => Person.booked(child))
  if daycare.helper is some(helper) { all.push(:helper(helper)) }
  all + daycare.waiting.map(child => Person.waiting(child))
}

spec fn is_in(daycare: Daycare, person: Person) -> Bool {
  match person {
    :helper(helper) => daycare.helper == helper
    :booked(child) => daycare.booked.has(child)
    :waiting(child) => daycare.waiting.has(child)
  }
}

// Whether the settings, and everyone but this person, are as they were and in the same order.
pub spec fn changes_only(id: PersonId, before: Daycare, after: Daycare) -> Bool {
  has_same_settings(before, after) and match id {
    :helper => after.booked == before.booked and after.waiting == before.waiting
    :child(number) => after.helper == before.helper
      and without(after.booked, number) == without(before.booked, number)
      and without(after.waiting, number) == without(before.waiting, number)
  }
}

pub fn find(daycare: Daycare, id: PersonId) -> Person? {
  claim if result is some(person) { is_in(daycare, person) and person.id() == id }
  claim every person: Person {
    if is_in(daycare, person) and person.id() == id { result == person }
  }

  match id {
    :helper => :helper(try daycare.helper)
    :child(number) => {
      if daycare.booked.first_where(it => it.id == number) is some(child) { return :booked(child) }
      :waiting(try daycare.waiting.first_where(it => it.id == number))
    }
  }
}

// Adds someone, or replaces whoever has their id.
pub fn put(edit daycare: Daycare, person: Person) {
  claim is_in(daycare, person) and changes_only(person.id(), old daycare, daycare)

  // A family doesn't lose its turn because its details were corrected.
  claim if person is :waiting(child) { is_put_in(old daycare.waiting, child, daycare.waiting) }

  match person {
    :helper(helper) => daycare.helper = helper
    :booked(child) => daycare.put_booked(child)
    :waiting(child) => daycare.put_waiting(child)
  }
}

// Adds someone new, and returns their id. A child's is chosen here, from the daycare that's being
// changed, so that it can't be one that another tab has just given out. A second helper is refused.
pub fn add(edit daycare: Daycare, person: Person) -> PersonId? {
  // Nobody is lost to make room for the newcomer.
  claim every other: Person {
    if is_in(old daycare, other) { is_in(daycare, other) }
  }

  claim if result is some(id) {
    changes_only(id, old daycare, daycare)
  } else {
    identical(daycare, old daycare)
  }

  claim match (person, result) {
    (:helper(_), none) => (old daycare).helper is not none
    (:helper(helper), some(:helper)) => daycare.helper == helper
    (:booked(child), some(:child(id))) => daycare.booked
        == old daycare.booked + [Child { ..child, id }]
      and daycare.waiting == old daycare.waiting
    (:waiting(child), some(:child(id))) => daycare.booked == old daycare.booked
      and daycare.waiting == old daycare.waiting + [Child { ..child, id }]
    else => false
  }

  if person is :helper(_) and daycare.helper is not none { return none }
  id = unused_id(daycare)
  newcomer: Person = match person {
    :helper(_) => person
    :booked(child) => :booked(Child { ..child, id })
    :waiting(child) => :waiting(Child { ..child, id })
  }

  put(edit daycare, newcomer)
  newcomer.id()
}

fn unused_id(daycare: Daycare) -> Int {
  claim every child in daycare.booked + daycare.waiting { child.id != result }

  ((daycare.booked + daycare.waiting).map(child => child.id).max() else 0) + 1
}

pub fn remove(edit daycare: Daycare, id: PersonId) {
  claim find(daycare, id) is none and changes_only(id, old daycare, daycare)

  match id {
    :helper => daycare.helper = none
    :child(number) => daycare.remove_child(number)
  }
}

pub fn repaint(edit daycare: Daycare, id: PersonId, set: SetId, changed: pure fn(Hours) -> Hours) {
  claim changes_only(id, old daycare, daycare)

  // They keep their name, their dates, their list and their turn.
  claim find(daycare, id) == find(old daycare, id)
    .map(was => was.with_attendance(repainted(was.attendance(), set, changed)))
  claim daycare.waiting.map(it => it.id) == (old daycare).waiting.map(it => it.id)

  person = find(daycare, id) else return
  put(edit daycare, person.with_attendance(repainted(person.attendance(), set, changed)))
}
