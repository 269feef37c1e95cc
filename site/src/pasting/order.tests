test "the order of day and month is never guessed" {
  expect date_order(["4/7/2026", "13/7/2026"]) == :day_first
  expect date_order(["7/4/2026", "7/13/2026"]) == :month_first
  expect date_order(["4/7/2026", "5/7/2026"]) is none
  expect date_order(["2026-07-04"]) is not none
}

test "dates in both orders aren't settled by a vote" {
  expect date_order(["13/1/2026", "14/1/2026", "1/15/2026", "2/1/2026"]) is none
  expect date_order(["13/1/2026", "14/13/2026", "Total", "2026-01-15"]) == :day_first
}
