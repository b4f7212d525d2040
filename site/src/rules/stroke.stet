// One drag of the brush, which covers a block of days and times.
import ./calendar { Weekday }
import ./hours { Hours }

pub data Cell { weekday: Weekday, quarter: Int }
pub data Stroke { anchor: Cell, tip: Cell }

// A stroke that begins on painted hours erases, unless it's pulling one of their ends outward.
pub fn Stroke.erases(self, hours: Hours) -> Bool {
  next = @anchor.quarter + (@tip.quarter - @anchor.quarter).clamp(-1, 1)
  hours.has(@anchor.weekday, @anchor.quarter) and hours.has(@anchor.weekday, next)
}

// `shown` has the grid's days, so that a stroke skips a closed day that lies between its ends.
pub fn Stroke.applied_to(self, hours: Hours, shown: [Weekday]) -> Hours {
  (anchor_row, tip_row) = (Int(@anchor.weekday), Int(@tip.weekday))
  weekdays = shown.filter(day => min(anchor_row, tip_row) <= Int(day) <= max(anchor_row, tip_row))
  (first, last) = (min(@anchor.quarter, @tip.quarter), max(@anchor.quarter, @tip.quarter))
  block = Hours.block(weekdays, first, last + 1)
  if @erases(hours) { hours.minus(block) } else { hours.plus(block) }
}
