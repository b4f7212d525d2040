// What the week's grid shows: each quarter hour's places, and who's in them.
import ./calendar { Day, Weekday }
import ./daycare { Daycare, OpeningHours }
import ./license { AgeGroup, Headcount, Limits }
import ./roster

// Returns the days and times to draw. Hours outside the opening hours still count, so the grid
// grows to keep them in sight.
pub fn frame_of(daycare: Daycare) -> OpeningHours {
  visits = roster.everyone(daycare).flat_map(person => {
    attendance = person.attendance()
    attendance.hours.visits + attendance.changes.flat_map(change => change.hours.visits)
  })

  open = daycare.open
  from = min(open.from, visits.map(visit => visit.from).min() else open.from)
  to = max(open.to, visits.map(visit => visit.to).max() else open.to)
  weekdays =
    Weekday.all.filter(day => open.weekdays.has(day) or visits.any(it => it.weekday == day))
  OpeningHours { weekdays, from: from / 4 * 4, to: to.ceil_div(4) * 4 }
}

pub data Occupant { id: Int, name: Text, group: AgeGroup }

// A place is `over` if the license doesn't allow the child who's in it.
pub type Place = taken(Occupant) | over(Occupant) | free_for_any | free_for_older

// A run of quarter hours in which nobody comes or goes.
pub data Stretch {
  key from: Int,
  to: Int,
  count: Headcount,
  limits: Limits,
  occupants: List<Occupant>,
}

// A closed date has no places, taken or free.
pub fn stretches(daycare: Daycare, day: Day, frame: OpeningHours) -> List<Stretch> {
  if daycare.is_closed(day) { return [] }
  var found = List<Stretch>()
  for quarter in frame.from..frame.to {
    count = daycare.headcount(day, quarter)
    occupants = occupants_at(daycare, day, quarter)
    if found.last() is some(last) and last.count == count and last.occupants == occupants {
      found[found.size - 1].to = quarter + 1
    } else {
      limits = daycare.license.limits(count)
      found.push(Stretch { from: quarter, to: quarter + 1, count, limits, occupants })
    }
  }

  found
}

// Returns the children who are there, with the infants first.
fn occupants_at(daycare: Daycare, day: Day, quarter: Int) -> List<Occupant> {
  daycare.booked
    .filter(child => child.attendance.is_present(day, quarter))
    .map(child => Occupant {
      id: child.id,
      name: child.name,
      group: daycare.license.age_group(child, day),
    })
    .sorted_by(occupant => Int(occupant.group))
}

// Returns the places from the bottom of the stack to its top.
pub fn Stretch.places(self) -> List<Place> {
  var places = List<Place>()
  for position, occupant in @occupants {
    is_extra_infant = occupant.group == :infant and position >= @limits.infants
    is_over = is_extra_infant or position >= @limits.children
    places.push(if is_over { :over(occupant) } else { :taken(occupant) })
  }

  for position in 0..@limits.children - @count.children {
    takes_infant = @count.infants + position < @limits.infants
    places.push(if takes_infant { :free_for_any } else { :free_for_older })
  }

  places
}
