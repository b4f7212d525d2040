// The three kinds of suggestion that the provider reads out to a family, and what each has to mean.
import ./calendar { Weekday }
import ./daycare { OpeningHours }
import ./hours { Hours, Visit, is_tidy, quarters_per_day }

pub data Retiming { asked: Visit, offered: Visit }

pub type SuggestionKind = retime(List<Retiming>) | swap(from: Weekday, to: Weekday) | drop(Weekday)

// Whether a family that asked for some hours, and did just as they were told, would have these.
pub spec fn gives(kind: SuggestionKind, asked: Hours, offered: Hours) -> Bool {
  match kind {
    :retime(retimings) => lists_the_moves(retimings, asked.visits, offered.visits)
    :swap(from, to) => asked.has_day(from) and not asked.has_day(to) and every weekday: Weekday {
      every quarter in 0..quarters_per_day {
        offered.has(weekday, quarter)
          == if weekday == to {
            asked.has(from, quarter)
          } else {
            weekday != from and asked.has(weekday, quarter)
          }
      }
    }
    :drop(dropped) => asked.has_day(dropped) and every weekday: Weekday {
      every quarter in 0..quarters_per_day {
        offered.has(weekday, quarter) == (weekday != dropped and asked.has(weekday, quarter))
      }
    }
  }
}

// Every visit is kept. Each one that moves is named, with its new times, and no other is.
pub spec fn lists_the_moves(retimings: [Retiming], asked: [Visit], offered: [Visit]) -> Bool {
  offered.size == asked.size
    and (every index, visit in asked {
      offered[index] == visit or retimings.has(Retiming { asked: visit, offered: offered[index] })
    })
    and every told in retimings {
      told.offered != told.asked
        and any index, visit in asked { visit == told.asked and offered[index] == told.offered }
    }
}

// These numbers are written out, so that a slip in the search's own constants is caught.
pub spec fn is_small(
  kind: SuggestionKind,
  asked: Hours,
  offered: Hours,
  open: OpeningHours,
) -> Bool {
  match kind {
    :retime(retimings) => (every told in retimings {
      is_small_move(told.asked, told.offered, open)
    }) and if is_tidy(asked.visits) { is_tidy(offered.visits) }
    :swap(_, to) => open.weekdays.has(to)
    :drop(_) => Weekday.all.count(weekday => asked.has_day(weekday)) >= 3
      and offered.visits.sum(it => it.to - it.from) * 2 >= asked.visits.sum(it => it.to - it.from)
  }
}

// Neither end moves by more than an hour. The visit gets no longer, keeps at least half of its
// length, and gains no time outside the opening hours.
pub spec fn is_small_move(asked: Visit, offered: Visit, open: OpeningHours) -> Bool {
  (was, becomes) = (asked.to - asked.from, offered.to - offered.from)
  offered.weekday == asked.weekday
    and -60 <= (offered.from - asked.from) * 15 <= 60
    and -60 <= (offered.to - asked.to) * 15 <= 60
    and becomes <= was <= becomes * 2
    and every quarter in offered.from..offered.to {
      asked.from <= quarter < asked.to
        or (open.weekdays.has(asked.weekday) and open.from <= quarter < open.to)
    }
}
