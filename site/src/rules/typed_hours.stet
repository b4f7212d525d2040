// Hours that are chosen in a form, in place of being painted.
import ./calendar { Weekday }
import ./hours { Hours, is_tidy, quarters_per_day }

// Some days and a time of day as they're being chosen, which may not make sense yet.
pub data Block { weekdays: List<Weekday>, from: Int, to: Int }

pub fn Block.mistake(self) -> Text {
  if @weekdays.is_empty() { return "Choose at least one day." }
  if @from < @to { "" } else { "“Until” has to be later than “From”." }
}

pub fn Block.hours(self) -> Hours { Hours.block(@weekdays, @from, @to) }

pub table Effect | label: Str {
  replace        | "Use just these hours"
  add            | "Add these hours"
  erase          | "Erase these hours"
}

pub fn Effect.applied(self, hours: Hours, block: Block) -> Hours {
  claim every weekday: Weekday {
    every quarter in 0..quarters_per_day {
      result.has(weekday, quarter)
        == if not block.weekdays.has(weekday) {
          hours.has(weekday, quarter)
        } else if block.from <= quarter < block.to {
          self != :erase
        } else {
          self != :replace and hours.has(weekday, quarter)
        }
    }
  }

  claim is_tidy(result.visits)

  match self {
    :replace => hours.minus(Hours.block(block.weekdays, 0, quarters_per_day)).plus(block.hours())
    :add => hours.plus(block.hours())
    :erase => hours.minus(block.hours())
  }
}
