// How figures are put into words, so that every screen says them the same way.
import locale
import time { Date }
import ../../share/period { Period }
import ../../share/week { Week, Weekday }

pub fn points(amount: F64) -> Text {
  text = amount.to_fixed(1)
  text.strip_suffix(".0") else text
}

// `standing` is someone's share less the work that they've taken or been excused, in points.
pub fn standing(standing: F64) -> Text {
  gap = points(standing.abs())
  if gap == "0" { return "Even" }
  if standing > 0.0 { "{gap} below" } else { "{gap} above" }
}

// The year is left out if it's this one.
pub fn day(date: Date, today: Date) -> Text {
  locale.date(date, if date.year == today.year { :month_and_day } else { :medium })
}

pub fn days(period: Period, today: Date) -> Text {
  first = day(period.first, today)
  if period.first == period.last { first } else { "{first} – {day(period.last, today)}" }
}

pub fn weekdays(week: Week) -> Text {
  worked = Weekday.all.filter(it => week.days.has(it))
  if worked.size == 7 { return "Every day" }
  worked.map(it => "{it.label.first_bytes(3)}").join(", ")
}

expect weekdays(Week { days: [:sunday, :monday] }) == "Mon, Sun"
expect [points(8.0), points(10.0), points(2.6667)] == ["8", "10", "2.7"]
expect [standing(1.5), standing(-4.0), standing(-0.04)] == ["1.5 below", "4 above", "Even"]
