import ./examples { dates, day }

expect month_around(day("2024-02-10")) == dates("2024-02-01", "2024-02-29")
expect year_around(day("1931-06-10")) == dates("1931-01-01", "1931-12-31")

test "dates that cross New Year cross it in every year" {
  expect dates("2025-12-20", "2026-01-10").in_year(1950) == dates("1950-12-20", "1951-01-10")
}

test "a whole February is compared with whole Februaries" {
  expect dates("2023-02-01", "2023-02-28").in_year(2024) == dates("2024-02-01", "2024-02-29")
  expect dates("2023-12-01", "2024-02-29").in_year(1899) == dates("1899-12-01", "1900-02-28")
  expect dates("2023-02-10", "2023-02-28").in_year(2024) == dates("2024-02-10", "2024-02-28")
}

test "no other date stands in for 29 February" {
  expect dates("2024-02-29", "2024-03-02").in_year(2023) == dates("2023-03-01", "2023-03-02")
  expect dates("2024-02-27", "2024-02-29").in_year(2023) == dates("2023-02-27", "2023-02-28")
  expect dates("2024-02-29", "2024-02-29").in_year(2023) is none
  expect dates("2024-02-29", "2024-02-29").in_year(2020) == dates("2020-02-29", "2020-02-29")
}

test "in its own year, a span is itself" (first: i16, length: u16) {
  span = Span { first, last: Int(first) + length }
  expect span.in_year(year_of(span.first)) == span
}

expect dates("2024-01-01", "2024-01-31").stepped(1) == dates("2024-02-01", "2024-02-29")
expect dates("2024-03-01", "2024-05-31").stepped(-1) == dates("2023-12-01", "2024-02-29")
expect dates("2024-03-01", "2024-03-07").stepped(-1) == dates("2024-02-23", "2024-02-29")
