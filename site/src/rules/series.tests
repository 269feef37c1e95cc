expect divide_rounded(5, 2) == 3 and divide_rounded(-5, 2) == -3 and divide_rounded(-4, 3) == -1

test "days outside the readings are missing" {
  series = Series(10, [5, none, 7])
  expect series.tally(Span { first: 9, last: 14 }) == Tally { sum: 12, measured: 2, missing: 4 }
  expect series.tally(Span { first: 12, last: 12 }) == Tally { sum: 7, measured: 1, missing: 0 }
  expect series.tally(Span { first: 1, last: 3 }) == Tally { sum: 0, measured: 0, missing: 3 }
}
