// Runs of days, and what "the same dates" are in another year.
import time { Date }

// A day is a count from 1 January 1970, so that a run of days is a run of numbers.
pub type Day = time.DayNumber

// A run of days, with both ends included.
pub data Span { first: Day, last: Day } where first <= last

pub fn date_of(day: Day) -> Date { Date.from_day_number(day) }

pub fn year_of(day: Day) -> Int { date_of(day).year }

// It's none if there's no such date.
pub fn day_on(year: Int, month: Int, day_of_month: Int) -> Day? {
  (try Date.of(year, month, day_of_month)).day_number()
}

pub fn Span.between(one: Day, other: Day) -> Span {
  Span { first: min(one, other), last: max(one, other) }
}

pub fn Span.days(self) -> Int { @last - @first + 1 }

pub fn Span.has(self, day: Int) -> Bool { @first <= day <= @last }

pub fn Span.covers(self, other: Span) -> Bool { @first <= other.first and other.last <= @last }

pub fn Span.overlaps(self, other: Span) -> Bool { @first <= other.last and other.first <= @last }

pub fn Span.shared_with(self, other: Span) -> Span? {
  if not @overlaps(other) { return none }
  Span { first: max(@first, other.first), last: min(@last, other.last) }
}

// Returns the shortest span that covers both.
pub fn Span.joined(self, other: Span) -> Span {
  Span { first: min(@first, other.first), last: max(@last, other.last) }
}

pub fn month_around(day: Day) -> Span {
  month = date_of(day).year_month()
  Span.between(month.first_day().day_number(), month.last_day().day_number())
}

pub fn year_around(day: Day) -> Span {
  whole_years(year_of(day), year_of(day)) else panic("every day is in a year")
}

pub fn whole_years(first: Int, last: Int) -> Span? {
  Span.between(try day_on(first, 1, 1), try day_on(last, 12, 31))
}

pub fn Span.is_whole_months(self) -> Bool {
  (first, last) = (date_of(@first), date_of(@last))
  first.day == 1 and last.day == time.days_in_month(last.year, last.month)
}

// Whether a day has one of this span's dates, when they begin in `year`. It goes by the calendar's
// page, and counts no days. Whole months run to the 31st, however few days the last one has.
pub spec fn Span.has_date_of(self, day: Day, year: Int) -> Bool {
  (from, to, date) = (date_of(@first), date_of(@last), date_of(day))
  is_whole = from.day == 1 and to.day == time.days_in_month(to.year, to.month)
  date_key(0, from.month, from.day)
    <= date_key(date.year - year, date.month, date.day)
    <= date_key(to.year - from.year, to.month, if is_whole { 31 } else { to.day })
}

spec fn date_key(year: Int, month: Int, day: Int) -> Int { year * 10_000 + month * 100 + day }

// Whether these dates, when they begin in `year`, are within the years that a Date can have.
pub spec fn Span.fits_calendar(self, year: Int) -> Bool {
  year >= 0 and year + year_of(@last) - year_of(@first) <= 9999
}

// Returns the same dates, beginning in another year. Whole months stay whole, however long their
// February is. It's none for 29 February alone, in a year that hasn't got one.
pub fn Span.in_year(self, year: Int) -> Span? {
  claim if result is some(span) {
    every day: Day { span.has(day) == @has_date_of(day, year) }
  }

  claim if result is none and @fits_calendar(year) {
    every day: Day { not @has_date_of(day, year) }
  }

  claim if result is some(span) { year_of(span.first) == year }
  claim if year == year_of(@first) { result == self }

  (from, to) = (date_of(@first), date_of(@last))
  end_year = year + (to.year - from.year)
  first = day_on(year, from.month, from.day) else try day_on(year, 3, 1)
  month_end = month_around(try day_on(end_year, to.month, 1)).last
  last = if @is_whole_months() {
    month_end
  } else {
    day_on(end_year, to.month, to.day) else month_end
  }

  if first > last { return none }
  Span { first, last }
}

// Returns the next span of this length if `step` is 1, or the one before if it's -1. Whole months
// step by months.
pub fn Span.stepped(self, step: Int) -> Span? {
  (from, to) = (date_of(@first), date_of(@last))
  if not @is_whole_months() {
    days = step * @days()
    return Span.between(
      (try from.plus_days(days)).day_number(),
      (try to.plus_days(days)).day_number(),
    )
  }

  months = step * (from.year_month().months_until(to.year_month()) + 1)
  first_month = month_around((try from.plus_months(months)).day_number())
  first_month.joined(month_around((try to.plus_months(months)).day_number()))
}
