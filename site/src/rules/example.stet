// The daycare that a first visit shows. Its dates are counted from this week's Monday, so that it
// tells the same story whenever it's opened.
import ./calendar { Day, Weekday }
import ./daycare { Daycare, OpeningHours }
import ./hours { Hours }
import ./license { License, Limits }
import ./people { Attendance, Child, Helper }

const monday_to_thursday: List<Weekday> = [:monday, :tuesday, :wednesday, :thursday]
const monday_to_friday: List<Weekday> = [:monday, :tuesday, :wednesday, :thursday, :friday]

pub fn empty_daycare() -> Daycare {
  license = License {
    infant_months: 24,
    alone: Limits { children: 5, infants: 2 },
    with_helper: Limits { children: 7, infants: 3 },
  }

  Daycare(license, OpeningHours { weekdays: monday_to_friday, from: time(700), to: time(1800) })
}

pub fn example_daycare(today: Day) -> Daycare {
  monday = calendar.monday_of(today)
  hours = between(monday_to_thursday, 830, 1600).plus(between([:friday], 830, 1300))
  var daycare = empty_daycare()
  daycare.helper = Helper {
    name: "Rosa",
    attendance: Attendance { hours, first_day: monday - 182 },
  }

  daycare.set_children(booked.map(it => it.child(monday)), waiting.map(it => it.child(monday)))
  daycare.is_example = true
  daycare
}

// A child whose dates are in days from the Monday, and who gets an id from the daycare.
data Sketch { name: Text, born: Int, hours: Hours, starts: Int = -182, leaves: Int? = none }

fn Sketch.child(self, monday: Day) -> Child {
  var attendance = Attendance { hours: @hours, first_day: monday + @starts }
  if @leaves is some(leaves) { attendance.last_day = monday + leaves }
  Child { id: 0, name: @name, born: monday + @born, attendance }
}

const booked: List<Sketch> = [
  Sketch { name: "Noah", born: -685, hours: between(monday_to_friday, 730, 1700) },
  Sketch { name: "Isla", born: -530, hours: between(monday_to_thursday, 800, 1730) },
  Sketch { name: "Mateo", born: -950, hours: between(monday_to_friday, 800, 1630) },
  Sketch { name: "Priya", born: -1250, hours: between([:monday, :wednesday, :friday], 830, 1500) },
  Sketch { name: "Wren", born: -815, hours: between([:tuesday, :wednesday, :thursday], 900, 1300) },
  Sketch { name: "Hana", born: -1420, hours: between(monday_to_thursday, 900, 1530) },
  Sketch { name: "Owen", born: -1750, hours: between(monday_to_friday, 700, 1730), leaves: 109 },
  Sketch { name: "Theo", born: -20, hours: between(monday_to_friday, 800, 1700), starts: 217 },
]

const waiting: List<Sketch> = [
  Sketch {
    name: "Ava",
    born: -150,
    hours: between([:monday, :tuesday, :thursday, :friday], 800, 1700),
    starts: 7,
  },
  Sketch {
    name: "Sam",
    born: -1160,
    hours: between([:monday, :tuesday, :wednesday], 900, 1500),
    starts: 14,
  },
  Sketch { name: "Zoe", born: -900, hours: between([:tuesday, :thursday], 1300, 1700), starts: 8 },
]

// Reads a time on a 24-hour clock, so 1630 is half past four.
fn time(clock: Int) -> Int { clock / 100 * 4 + clock % 100 / 15 }

fn between(weekdays: [Weekday], from: Int, to: Int) -> Hours {
  Hours.block(weekdays, time(from), time(to))
}
