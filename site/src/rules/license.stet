// What a license allows in any one quarter hour.
import json { Json }
import ./calendar { Day, date_of, has_date, months_old }
import ./people { Child }

pub const preschool_months = 36

pub type Places = Int where 0 <= it <= 30, "Enter a number from 0 to 30."
pub type InfantMonths = Int where 1 <= it <= preschool_months, "Enter 1 to 36 months."

// The limit on children includes the infants.
pub data Limits is Json { children: Places, infants: Places }

pub data License is Json { infant_months: InfantMonths, alone: Limits, with_helper: Limits }

// Returns what's wrong with limits that no license would have.
pub fn License.mistake(self) -> Text? {
  claim (result is none)
    == (@alone.infants <= @alone.children <= @with_helper.children
      and @alone.infants <= @with_helper.infants <= @with_helper.children)

  (alone, helped) = (@alone, @with_helper)
  if alone.infants > alone.children or helped.infants > helped.children {
    return "The infant limit can’t be above the limit on all children."
  }

  if helped.children < alone.children or helped.infants < alone.infants {
    return "A limit can’t be lower with a helper. If a helper makes no difference, enter the same numbers."
  }

  none
}

// Only infants have a limit of their own. The other two groups differ just in how they're shown.
pub table AgeGroup | label: Str {
  infant           | "Infant"
  toddler          | "Toddler"
  preschool        | "3 and up"
}

pub fn License.is_infant(self, child: Child, day: Day) -> Bool {
  claim if has_date(day) {
    result == (months_old(date_of(child.born), date_of(day)) < @infant_months)
  }

  day < child.turns(@infant_months)
}

pub fn License.age_group(self, child: Child, day: Day) -> AgeGroup {
  claim (result == :infant) == @is_infant(child, day)
  claim if has_date(day) {
    (result == :preschool) == (months_old(date_of(child.born), date_of(day)) >= 36)
  } by {
    calendar.age_changes_on_the_day(child.born, preschool_months, day)
  }

  if @is_infant(child, day) { return :infant }
  if day < child.turns(preschool_months) { :toddler } else { :preschool }
}

// Who's there in one quarter hour.
pub data Headcount { children: Int, infants: Int, has_helper: Bool }

pub const nobody = Headcount { children: 0, infants: 0, has_helper: false }

pub fn Headcount.plus_one(self, is_infant: Bool) -> Headcount {
  infants = if is_infant { @infants + 1 } else { @infants }
  Headcount { ..self, children: @children + 1, infants }
}

pub fn License.limits(self, count: Headcount) -> Limits {
  if count.has_helper { @with_helper } else { @alone }
}

pub fn License.allows(self, count: Headcount) -> Bool {
  spec binding = if count.has_helper { @with_helper } else { @alone }
  claim result == (count.children <= binding.children and count.infants <= binding.infants)

  // A helper who isn't there never makes room for anyone.
  claim if result and not count.has_helper {
    count.children <= @alone.children and count.infants <= @alone.infants
  }

  limits = @limits(count)
  count.children <= limits.children and count.infants <= limits.infants
}

// Whether the limits would be kept with one more child.
pub fn License.has_room(self, count: Headcount, for_infant: Bool) -> Bool {
  spec binding = if count.has_helper { @with_helper } else { @alone }
  spec infants = if for_infant { count.infants + 1 } else { count.infants }
  claim result == (count.children + 1 <= binding.children and infants <= binding.infants)

  limits = @limits(count)
  count.children < limits.children
    and if for_infant { count.infants < limits.infants } else { count.infants <= limits.infants }
}
