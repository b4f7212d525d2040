// Short ways for tests to write dates, hours and children.
import time { Date }
import ./calendar { EnteredDay, Weekday }
import ./hours { Hours }

pub const workweek: List<Weekday> = [:monday, :tuesday, :wednesday, :thursday, :friday]

pub fn day(text: Str) -> EnteredDay { (Date.parse(text) else panic("not a date")).day_number() }

// Times are written as on a 24-hour clock, so 1630 is half past four.
pub fn at(clock: Int) -> Int { clock / 100 * 4 + clock % 100 / 15 }

pub fn between(weekdays: [Weekday], from: Int, to: Int) -> Hours {
  Hours.block(weekdays, at(from), at(to))
}
