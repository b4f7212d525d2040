// How times, hours, dates and ages are written on the page.
import locale
import ../rules/breaches { Breach }
import ../rules/calendar { Day, Weekday, date_of, weekday_of }
import ../rules/hour_sets { SetId, dates_of }
import ../rules/hours as weekly { Hours, Visit }
import ../rules/license { License }
import ../rules/milestones { Milestone }
import ../rules/people { Attendance }

pub fn time(quarter: Int) -> Text {
  (hour, minute) = (quarter / 4 % 24, quarter % 4 * 15)
  minutes = if minute == 0 { "" } else { ":{minute}" }
  "{(hour + 11) % 12 + 1}{minutes}{if hour < 12 { "am" } else { "pm" }}"
}

pub fn times(from: Int, to: Int) -> Text { "{time(from)}–{time(to)}" }

fn visit_times(visits: [Visit]) -> Text {
  visits.map(visit => times(visit.from, visit.to)).join(" and ")
}

// Returns a week's hours, as in "Mon–Thu 8am–5pm; Fri 8am–1pm".
pub fn hours(week: Hours) -> Text {
  groups = by_weekdays(week.weekdays().map(day => (day, visit_times(week.visits_on(day)))))
  groups.map(((days, text)) => "{days} {text}").join("; ")
}

pub fn hours_or_away(week: Hours) -> Text {
  if week.is_empty() { "Away, with no hours" } else { hours(week) }
}

pub fn outside_warning(outside: Hours) -> Text { "Outside your opening hours: {hours(outside)}." }

// Gathers the days that have the same text, and returns their names with it.
pub fn by_weekdays(entries: [(Weekday, Text)]) -> List<(Text, Text)> {
  var groups = Map<Text, List<Weekday>>()
  for (weekday, text) in entries { groups.get_or_insert(text, []).push(weekday) }
  groups.map((text, days) => (weekdays(days), text))
}

fn weekdays(days: [Weekday]) -> Text {
  if days is [first, _, .., last] and Int(last) - Int(first) == days.size - 1 {
    return "{first.short}–{last.short}"
  }

  days.map(day => day.short).join(", ")
}

pub fn date(day: Day) -> Text { locale.date(date_of(day)) }

pub fn short_date(day: Day) -> Text { locale.date(date_of(day), :month_and_day) }

pub fn full_date(day: Day) -> Text { "{weekday_of(day).short}, {date(day)}" }

// Returns the dates that a set of hours covers, or why it covers none.
pub fn set_dates(attendance: Attendance, set: SetId) -> Text {
  if dates_of(attendance, set) is some(dates) {
    last = dates.last else return "{date(dates.first)} onward"
    return if last == dates.first {
      "{date(last)} only"
    } else {
      "{date(dates.first)} to {date(last)}"
    }
  }

  :change(day) = set else return "No days (their first hours)"
  "No days ({date(day)} is outside their stay)"
}

pub fn children(count: Int) -> Text { count.with_noun("child", "children") }

pub fn infants(count: Int) -> Text { count.with_noun("infant", "infants") }

pub fn age(born: Day, today: Day) -> Text {
  if born > today { return "due {date(born)}" }
  months = date_of(born).months_until(date_of(today))
  if months == 0 { return "newborn" }
  if months < 24 { "{months.with_noun("month", "months")} old" } else { "{months / 12} years old" }
}

// Returns the words after "turns" or "under", as in "2" or "18 months".
pub fn round_age(months: Int) -> Text {
  if months % 12 == 0 { "{months / 12}" } else { months.with_noun("month", "months") }
}

pub fn milestone(it: Milestone, license: License) -> Text {
  match it.kind {
    :outgrows_infancy => "{it.name} turns {round_age(license.infant_months)}"
    :turns_three => "{it.name} turns 3"
    :starts | :helper_starts => "{it.name} starts"
    :leaves(_) | :helper_leaves => "{it.name} leaves"
    :changes_hours(_) | :helper_changes_hours => "{it.name}’s hours change"
  }
}

pub fn limit(breach: Breach) -> Text {
  if breach.of_infants and breach.of_children { return "both limits" }
  if breach.of_infants { "the infant limit" } else { "the limit on all children" }
}

pub fn breach_time(breach: Breach) -> Text {
  "{full_date(breach.day)}, {visit_times(breach.hours.visits)}"
}

expect [0, 1, 34, 48, 51, 68, 96].map(time)
  == ["12am", "12:15am", "8:30am", "12pm", "12:45pm", "5pm", "12am"]
