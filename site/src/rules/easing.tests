import ./hours { Hours }
import ./people { HoursChange }
import ./samples { all_day, at, day }

const two_mondays = DatePair { before: day("2027-03-01"), after: day("2027-03-08") }
const wednesday = day("2027-03-03")

// Each letter is a day from the first Monday to the second. With an x they have Monday's hours.
fn attending(days: Str) -> Attendance {
  changes = List.filled_by(days.size, offset => HoursChange {
    day: two_mondays.before + offset,
    hours: if days[offset] == 'x' { all_day } else { Hours {} },
  })

  Attendance { first_day: two_mondays.before, changes }
}

test "a child is counted if they had the hours, take them up, or were only on days off" {
  for (days, is_counted) in [
    ("..x.....", true), (".......x", true), ("xx..x...", true),
    ("xx......", false), ("....x...", false),
  ] {
    expect would_have_child(attending(days), wednesday, two_mondays, at(900)) == is_counted
  }
}

test "the helper isn't counted if she lacked the hours, gives them up, or was only filling in" {
  for (days, is_counted) in [
    ("xx.xxxxx", false), ("xxxxxxx.", false), ("..xx.xxx", false),
    ("..xxxxxx", true), ("xxxx.xxx", true),
  ] {
    expect would_have_helper(attending(days), wednesday, two_mondays, at(900)) == is_counted
  }
}
