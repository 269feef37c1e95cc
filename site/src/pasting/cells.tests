import ../rules/calendar { date_of }
import ../rules/examples { day }

test "the usual marks for a missing day aren't read as no rain" {
  expect read_cell(each("", " ", "M", "NA", "-9999", "-99.9", "999.9"), :rain, each(Notation.all))
    == :blank
}

test "a number is read in its notation's steps" {
  expect read_cell(" -3,5", :temperature, :metric) == :reading(-35)
  expect read_cell("0.29", :rain, :us) == :reading(29)
  expect read_cell("-99", :temperature, :tenths) == :reading(-99)
  expect read_cell("T", :rain, :us) == :reading(0)
}

test "what can't be weather isn't a reading" {
  expect read_cell("85", :temperature, :metric) == :impossible
  expect read_cell("-1", :rain, :metric) == :impossible
  expect read_cell("1e300", :rain, :metric) == :impossible
  expect read_cell("warm", :temperature, :metric) == :unreadable
}

test "a date can be written in several ways" {
  cell =
    each("2026-07-04", "2026/7/4", "20260704", "4.7.2026", "2026-07-04T09:00", "04/07/2026 09:00")
  expect read_day(cell, :day_first) == day("2026-07-04")
}

expect read_day("2026-02-30", :day_first) is none and read_day("4/7/26", :day_first) is none

test "a date may be followed by a time, but not by a reading" {
  time = each("9:00 AM", "0900", "00:00:00 -0500", "09:12:05 -1000", "23:59:59.000", "Sat")
  expect read_day("2026-07-04 {time}", :day_first) == day("2026-07-04")
  expect read_day("2026-07-04 {each("20", "−12", "M 10", "09:00 105")}", :day_first) is none
}

test "a doubtful number isn't rounded into a dry day" {
  expect read_cell("-0.04", :rain, :metric) == :impossible
  expect read_cell(each("0.4", "1,234"), :rain, :tenths) == :impossible
  expect read_cell("-0.0", :rain, :metric) == :reading(0)
  expect read_cell("12.0", :rain, :tenths) == :reading(12)
}

test "a thousand tenths of rain aren't one" {
  expect read_cell(each("1,000", "1.000"), :rain, :tenths) == :impossible
}

test "a run of dates isn't its first day" {
  expect read_day("2026-07-01 - 2026-07-03", :day_first) is none
}

test "a count of tenths is itself or is refused, however its thousands are marked" {
  mark = each("", ",", ".", " ", "'")
  for tenths in 0..=20_000 {
    found = read_cell(tenths.with_commas().replace(",", mark), :rain, :tenths)
    if found is :reading(reading) { expect reading == tenths }
    if tenths < 1000 { expect found is :reading(_) }
  }
}

test "each depth up to 2,000 mm is rain, except 99.99, 999 and 999.9, however it's written" {
  (opening, point, ending) = each(("", ".", ""), ("", ",", ""), (" +0", ".", "00 "))
  for hundredths in 0..=200_000 {
    cell = "{opening}{hundredths / 100}{point}{(hundredths % 100).zero_pad(2)}{ending}"
    found = read_cell(cell, :rain, :metric)
    match hundredths {
      9999 | 99_900 => expect found == :likely_mark
      99_990 => expect found == :blank
      else => expect found is :reading(_)
    }
  }
}

test "nines are readings in other units" {
  expect read_cell("999", :rain, :tenths) == :reading(999)
  expect read_cell("9990", :rain, :tenths) == :reading(9990)
  expect read_cell("9.99", :rain, :us) == :reading(999)
  expect read_cell("99.99", :temperature, :us) == :reading(1000)
}

test "a cell with two dates is no day" (first: i16, length: u8) {
  (from, to) = (date_of(first), date_of(Int(first) + 1 + length))
  (one, other) = each(
    ("{from}", "{to}"),
    ("{from}T09:00", "{to}T09:00"),
    ("{from}".replace("-", ""), "{to}".replace("-", "")),
    ("{from.day}/{from.month}/{from.year}", "{to.day}/{to.month}/{to.year}"),
  )
  expect read_day(one, :day_first) == from.day_number()
  expect read_day("{one}{each(" - ", " to ", "–", "/", " ")}{other}", :day_first) is none
}
