// One drag of the brush, which covers a block of days and times.
import ./calendar { Weekday }
import ./hours { Hours, is_tidy, quarters_per_day }

pub data Cell { weekday: Weekday, quarter: Int }
pub data Stroke { anchor: Cell, tip: Cell }

// A stroke that begins on painted hours erases, unless it's pulling one of their ends outward.
pub fn Stroke.erases(self, hours: Hours) -> Bool {
  spec is_painted_here = hours.has(@anchor.weekday, @anchor.quarter)
  spec pulls_later =
    @tip.quarter > @anchor.quarter and not hours.has(@anchor.weekday, @anchor.quarter + 1)
  spec pulls_earlier =
    @tip.quarter < @anchor.quarter and not hours.has(@anchor.weekday, @anchor.quarter - 1)
  claim result == (is_painted_here and not pulls_later and not pulls_earlier)

  next = @anchor.quarter + (@tip.quarter - @anchor.quarter).clamp(-1, 1)
  hours.has(@anchor.weekday, @anchor.quarter) and hours.has(@anchor.weekday, next)
}

spec fn is_between(value: Int, one_end: Int, other_end: Int) -> Bool {
  one_end <= value <= other_end or other_end <= value <= one_end
}

// `shown` has the grid's days, so that a stroke skips a weekday between its ends that has no row.
pub fn Stroke.applied_to(self, hours: Hours, shown: [Weekday]) -> Hours {
  // All that the brush covers is painted, or all of it is erased, and nothing else changes.
  claim every weekday: Weekday {
    every quarter in 0..quarters_per_day {
      is_covered = shown.has(weekday)
        and is_between(Int(weekday), Int(@anchor.weekday), Int(@tip.weekday))
        and is_between(quarter, @anchor.quarter, @tip.quarter)
      result.has(weekday, quarter)
        == if is_covered { not @erases(hours) } else { hours.has(weekday, quarter) }
    }
  }

  claim is_tidy(result.visits)

  (anchor_row, tip_row) = (Int(@anchor.weekday), Int(@tip.weekday))
  weekdays = shown.filter(day => min(anchor_row, tip_row) <= Int(day) <= max(anchor_row, tip_row))
  (first, last) = (min(@anchor.quarter, @tip.quarter), max(@anchor.quarter, @tip.quarter))
  block = Hours.block(weekdays, first, last + 1)
  if @erases(hours) { hours.minus(block) } else { hours.plus(block) }
}
