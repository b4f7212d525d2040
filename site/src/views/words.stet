// How times, hours, dates and ages are written on the page.
import locale
import ../rules/calendar { Day, date_of, weekday_of }

pub fn time(quarter: Int) -> Text {
  (hour, minute) = (quarter / 4 % 24, quarter % 4 * 15)
  minutes = if minute == 0 { "" } else { ":{minute}" }
  "{(hour + 11) % 12 + 1}{minutes}{if hour < 12 { "am" } else { "pm" }}"
}

pub fn times(from: Int, to: Int) -> Text { "{time(from)}–{time(to)}" }

pub fn date(day: Day) -> Text { locale.date(date_of(day)) }

pub fn short_date(day: Day) -> Text { locale.date(date_of(day), :month_and_day) }

pub fn full_date(day: Day) -> Text { "{weekday_of(day).short}, {date(day)}" }

pub fn children(count: Int) -> Text { count.with_noun("child", "children") }

pub fn infants(count: Int) -> Text { count.with_noun("infant", "infants") }

expect [0, 1, 34, 48, 51, 68, 96].map(time)
  == ["12am", "12:15am", "8:30am", "12pm", "12:45pm", "5pm", "12am"]
