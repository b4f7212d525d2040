// Compares the offers for generated daycares with a slow model. The model works from calendar dates
// and its own records, so it also checks the small helpers that the claims share with the code.
import time { Date }
import ./calendar { Period, Weekday }
import ./forecast { Forecast }
import ./hours { Hours }
import ./milestones { milestones_in }
import ./outlook { Outlook }
import ./people { Attendance, Child, Helper }
import ./samples { day, small_daycare }

// There are few days and times, so that people often overlap.
type Offset = Int where 0 <= it < 35
type Quarters = Int where 1 <= it <= 6

data Someone {
  turns_two: Offset,
  starts: Offset,
  stays: Offset?,
  days: [Bool; 3],
  from: Quarters,
  size: Quarters,
}

const period = Period { first: day("2027-03-03"), last: day("2027-04-13") }

fn Someone.born(self) -> Int { day("2025-03-10") + @turns_two }

fn Someone.comes_on(self, number: Int) -> Bool {
  days_in = number - period.first - @starts
  0 <= days_in <= (@stays else 999)
    and (@days.get(Date.from_day_number(number).weekday() - 1) else false)
}

fn Someone.is_there(self, number: Int, quarter: Int) -> Bool {
  @comes_on(number) and 0 <= quarter - 40 - @from < @size
}

fn is_legal(children: [Someone], helper: Someone, number: Int) -> Bool {
  date = Date.from_day_number(number)
  for quarter in 40..55 {
    there = children.filter(it => it.is_there(number, quarter))
    infants = there.count(it => Date.from_day_number(it.born()).months_until(date) < 24)
    extra = if helper.is_there(number, quarter) { 1 } else { 0 }
    if there.size > 2 + extra or infants > 1 + extra { return false }
  }

  true
}

fn Someone.child(self, id: Int) -> Child {
  weekdays = Weekday.all.filter(it => @days.get(Int(it)) else false)
  var attendance = Attendance {
    hours: Hours.block(weekdays, 40 + @from, 40 + @from + @size),
    first_day: period.first + @starts,
  }

  if @stays is some(stays) { attendance.last_day = attendance.first_day + stays }
  Child { id, name: "Child {id}", born: @born(), attendance }
}

fn forecast_for(booked: [Someone], helper: Someone) -> Forecast {
  children = List.filled_by(booked.size, id => booked[id].child(id))
  Forecast(
    small_daycare(children, Helper { name: "Rosa", attendance: helper.child(0).attendance }),
    period,
  )
}

test "the earliest start is the model's" (booked: [Someone; 3], helper: Someone, waiting: Someone) {
  everyone: List<Someone> = [booked[0], booked[1], booked[2], waiting]
  illegal_days = period.days().filter(number => not is_legal(everyone, helper, number))
  expected = period.days().first_where(start => {
    waiting.comes_on(start) and start + 6 <= period.last and illegal_days.all(it => it < start)
  })

  expect Outlook(forecast_for(booked, helper), waiting.child(9)).start == expected
}

test "a suggestion is small, and sooner" (booked: [Someone; 3], helper: Someone, waiting: Someone) {
  outlook = Outlook(forecast_for(booked, helper), waiting.child(9))
  asked = outlook.child.attendance.hours
  for alternative in outlook.alternatives {
    offered = alternative.child.attendance.hours
    expect alternative.child == outlook.child.with_hours(offered)
    expect alternative.start + 7 <= (outlook.start else Int.max_value())
    expect offered != asked and offered.size() <= asked.size() <= offered.size() * 2
  }
}

test "a wait that ends has a cause to show" (
  booked: [Someone; 3],
  helper: Someone,
  waiting: Someone,
) {
  forecast = forecast_for(booked, helper)
  outlook = Outlook(forecast, waiting.child(9))
  if outlook.start is not none and outlook.obstacle is some(:no_room(_)) {
    expect not outlook.causes(milestones_in(forecast), forecast.daycare.license).is_empty()
  }
}
