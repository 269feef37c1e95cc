// Dates, places and lengths of time, as a newspaper would print them.
import time { Date }
import ../rules/calendar { Day, Span, date_of, year_of }

pub fn month_name(date: Date) -> Str { time.month_names[date.month - 1] }

pub fn short_month(date: Date) -> Str { month_name(date).first_bytes(3) }

pub fn day_and_month(date: Date) -> Text { "{date.day} {short_month(date)}" }

pub fn day_text(day: Day) -> Text { "{day_and_month(date_of(day))} {year_of(day)}" }

pub fn years_text(span: Span) -> Text {
  (first, last) = (year_of(span.first), year_of(span.last))
  if first == last { "{first}" } else { "{first}–{last}" }
}

pub fn span_text(span: Span) -> Text {
  (first, last) = (date_of(span.first), date_of(span.last))
  if span.is_whole_months() { return months_text(span) }
  if first == last { return day_text(span.first) }
  if first.year != last.year { return "{day_text(span.first)} – {day_text(span.last)}" }
  if first.month != last.month { return "{day_and_month(first)} – {day_text(span.last)}" }
  "{first.day}–{day_text(span.last)}"
}

fn months_text(span: Span) -> Text {
  (first, last) = (date_of(span.first), date_of(span.last))
  if first.month == 1 and last.month == 12 { return years_text(span) }
  ending = "{month_name(last)} {last.year}"
  if first.year != last.year { return "{month_name(first)} {first.year} – {ending}" }
  if first.month != last.month { return "{month_name(first)}–{ending}" }
  ending
}

pub fn ordinal(number: Int) -> Text {
  if 11 <= number % 100 <= 13 { return "{number}th" }
  match number % 10 {
    1 => "{number}st"
    2 => "{number}nd"
    3 => "{number}rd"
    else => "{number}th"
  }
}

// Returns the time from one day to a later one. It's rounded down, so that it never overstates.
pub fn time_between(earlier: Day, later: Day) -> Text {
  (from, to) = (date_of(earlier), date_of(later))
  months =
    (to.year - from.year) * 12 + to.month - from.month - (if to.day < from.day { 1 } else { 0 })
  if months >= 24 { return "{months / 12} years" }
  if months >= 2 { return "{months} months" }
  days_text(later - earlier)
}

pub fn days_text(count: Int) -> Text { count.with_noun("day", "days") }

pub fn listed(items: [Text]) -> Text {
  if items.size < 2 { return items.join("") }
  "{items[..items.size - 1].join(", ")} and {items[items.size - 1]}"
}
