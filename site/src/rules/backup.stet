import json
import ./daycare { Daycare }
import ./people { Child }

// Reads a backup file. It may have been edited by hand, so the children get new ids, in case two
// of them share one.
pub fn read_backup(text: Str) -> Daycare? {
  var daycare = try json.try_decode<Daycare>(text)
  tidy(edit daycare.booked, 1)
  tidy(edit daycare.waiting, daycare.booked.size + 1)
  daycare
}

fn tidy(edit children: List<Child>, first_id: Int) {
  for index, edit child in children {
    child.id = first_id + index
    child.attendance.hours = child.attendance.hours.tidied()
  }
}
