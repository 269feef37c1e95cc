import ../rules/examples { dates, day }

test "a span is named as briefly as it can be" {
  expect span_text(dates("2026-07-04", "2026-07-04")) == "4 Jul 2026"
  expect span_text(dates("2026-07-01", "2026-07-30")) == "1–30 Jul 2026"
  expect span_text(dates("2026-07-01", "2026-07-31")) == "July 2026"
  expect span_text(dates("2026-07-20", "2026-08-02")) == "20 Jul – 2 Aug 2026"
  expect span_text(dates("2026-06-01", "2026-08-31")) == "June–August 2026"
  expect span_text(dates("2025-12-01", "2026-02-28")) == "December 2025 – February 2026"
  expect span_text(dates("2025-07-20", "2026-07-21")) == "20 Jul 2025 – 21 Jul 2026"
  expect span_text(dates("2026-01-01", "2026-12-31")) == "2026"
  expect span_text(dates("2017-01-01", "2026-12-31")) == "2017–2026"
}

expect [1, 2, 3, 4, 11, 13, 21, 112].map(ordinal).join(" ")
  == "1st 2nd 3rd 4th 11th 13th 21st 112th"

expect listed(["a"]) == "a" and listed(["a", "b", "c"]) == "a, b and c"

test "a wait is never rounded up" {
  expect time_between(day("1976-07-08"), day("2026-07-07")) == "49 years"
  expect time_between(day("1976-07-08"), day("2026-07-08")) == "50 years"
  expect time_between(day("2025-07-08"), day("2026-07-07")) == "11 months"
  expect time_between(day("2026-06-08"), day("2026-07-18")) == "40 days"
}

// A month is up on the same day of a later month, or on the 1st if a month hasn't got that day.
test "a wait counts the months that are up" (start: i16, length: u16) {
  (earlier, days) = (Int(start), Int(length) % 2000)
  wanted = date_of(earlier).day
  var months = 0
  for passed in earlier + 1..=earlier + days {
    (yesterday, today) = (date_of(passed - 1).day, date_of(passed).day)
    if today == wanted or (today == 1 and yesterday < wanted) { months += 1 }
  }

  expect time_between(earlier, earlier + days) == match months {
    0 | 1 => days.with_noun("day", "days")
    2..=23 => "{months} months"
    else => "{months / 12} years"
  }
}
