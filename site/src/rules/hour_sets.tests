import ./calendar { date_of }
import ./model
import ./samples { all_day, between, changing, child, day, workweek }

const after_school = between(workweek, 1500, 1700)

const three_sets = changing(
  changing(child("Ana", "2023-01-01", all_day, until: "2027-12-31"), "2027-06-01", Hours {}),
  "2027-09-08",
  after_school,
).attendance

fn dates(first: Str, last: Str) -> Dates? { Dates { first: day(first), last: Int(day(last)) } }

fn all_dates(attendance: Attendance) -> List<Dates?> {
  sets_of(attendance).map(set => dates_of(attendance, set))
}

test "a set covers the days of the stay up to the next change" {
  expect all_dates(three_sets) == [
    dates("2027-01-04", "2027-05-31"),
    dates("2027-06-01", "2027-09-07"),
    dates("2027-09-08", "2027-12-31"),
  ]
  expect all_dates(Attendance {
    ..three_sets,
    first_day: day("2027-07-01"),
    last_day: day("2027-09-07"),
  }) == [none, dates("2027-07-01", "2027-09-07"), none]
}

test "a change keeps its hours when it's moved, even past another" {
  moved = ChangeEdit.move(day("2027-09-08"), date_of(day("2027-05-03"))).applied(three_sets)
  expect moved.changes == [
    HoursChange { day: day("2027-05-03"), hours: after_school },
    HoursChange { day: day("2027-06-01"), hours: Hours {} },
  ]
  expect ChangeEdit.move(day("2027-09-08"), date_of(day("2027-09-08"))).applied(three_sets)
    == three_sets
  expect ChangeEdit.move(day("2027-09-08"), date_of(day("2027-06-01")))
    .applied(three_sets) fails Mistake.change_day_taken
}

// The stay below runs from day 1 to day 6, so that dates often clash or fall outside it.
type Offset = Int where 0 <= it <= 7
type Step = add(Offset) | remove(Offset) | paint(Offset, quarter: Offset)

test "adding, painting or removing a change alters only its own days" (steps: List<Step>) {
  zero = day("2027-03-01")
  var stay = Attendance { hours: all_day, first_day: zero + 1, last_day: zero + 6 }
  for step in steps {
    (:add(offset) | :remove(offset) | :paint(offset, _)) = step
    (before, on) = (copy stay, zero + offset)
    is_there = before.changes.any(it => it.day == on)
    var expected = model.hours_in_force(before, on)
    match step {
      :add(_) => {
        stay = ChangeEdit.add(date_of(on)).applied(before) catch _ { before }
        expect (stay != before) == (2 <= offset <= 6 and not is_there)
      }
      :remove(_) => {
        stay = ChangeEdit.remove(on).applied(before) catch _ { before }
        expected = model.hours_in_force(before, on - 1)
      }
      :paint(_, quarter) => {
        stay = repainted(before, :change(on), _ => Hours.block(workweek, quarter, 10))
        if is_there { expected = Hours.block(workweek, quarter, 10) }
      }
    }

    next = before.changes.map(it => Int(it.day)).filter(it => it > on).min() else zero + 9
    for it in zero..zero + 9 {
      expect stay.hours_on(it)
        == if on <= it < next { expected } else { model.hours_in_force(before, it) }
    }
  }
}
