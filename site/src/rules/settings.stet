// What the license's form shows, and how it's saved.
import ./daycare { Daycare, OpeningHours, PlanningMonths }
import ./license { License, Limits }
import ./merging { keeps_both, newer }
import ./typed_hours { Block }

pub data Settings { license: License, open: Block, planning_months: PlanningMonths }

pub fn Settings.of(daycare: Daycare) -> Settings {
  open = daycare.open
  Settings {
    license: daycare.license,
    open: Block { weekdays: open.weekdays, from: open.from, to: open.to },
    planning_months: daycare.planning_months,
  }
}

spec fn keeps_both_limits(opened: Limits, typed: Limits, current: Limits, saved: Limits) -> Bool {
  keeps_both(opened.children, typed.children, current.children, saved.children)
    and keeps_both(opened.infants, typed.infants, current.infants, saved.infants)
}

// Returns these settings, with whatever another tab has changed since the form `opened`.
pub fn Settings.merged(self, opened: Settings, current: Settings) -> Settings {
  spec was = opened.license
  spec now = current.license
  spec saved = result.license
  claim keeps_both_limits(was.alone, @license.alone, now.alone, saved.alone)
  claim keeps_both_limits(was.with_helper, @license.with_helper, now.with_helper, saved.with_helper)
  claim keeps_both(
    was.infant_months, @license.infant_months, now.infant_months, saved.infant_months,
  )
  claim keeps_both(
    opened.open.weekdays, @open.weekdays, current.open.weekdays, result.open.weekdays,
  )
  claim keeps_both(opened.open.from, @open.from, current.open.from, result.open.from)
  claim keeps_both(opened.open.to, @open.to, current.open.to, result.open.to)
  claim keeps_both(
    opened.planning_months, @planning_months, current.planning_months, result.planning_months,
  )

  Settings {
    license: merged_license(opened.license, @license, current.license),
    open: Block {
      weekdays: newer(opened.open.weekdays, @open.weekdays, current.open.weekdays),
      from: newer(opened.open.from, @open.from, current.open.from),
      to: newer(opened.open.to, @open.to, current.open.to),
    },
    planning_months: newer(opened.planning_months, @planning_months, current.planning_months),
  }
}

fn merged_license(opened: License, typed: License, current: License) -> License {
  License {
    infant_months: newer(opened.infant_months, typed.infant_months, current.infant_months),
    alone: merged_limits(opened.alone, typed.alone, current.alone),
    with_helper: merged_limits(opened.with_helper, typed.with_helper, current.with_helper),
  }
}

fn merged_limits(opened: Limits, typed: Limits, current: Limits) -> Limits {
  Limits {
    children: newer(opened.children, typed.children, current.children),
    infants: newer(opened.infants, typed.infants, current.infants),
  }
}

// Returns what's wrong with the settings, or else nothing.
pub fn Settings.mistake(self) -> Text { @license.mistake() else @open.mistake() }

pub fn Settings.apply_to(self, edit daycare: Daycare) {
  require @mistake().is_empty()
  claim Settings.of(daycare) == self and daycare.helper == old daycare.helper
  claim daycare.booked == old daycare.booked and daycare.waiting == old daycare.waiting
  claim daycare.closures == old daycare.closures

  daycare.license = @license
  daycare.open = OpeningHours { weekdays: @open.weekdays, from: @open.from, to: @open.to }
  daycare.planning_months = @planning_months
}
