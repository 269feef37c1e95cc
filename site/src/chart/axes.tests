import ../rules/examples { dates }

test "a scale ends on round numbers, with the highest at the top" {
  scale = Scale.fitting([-32, 187], 5, 10.0, 260.0)
  expect scale.ticks() == [-50, 0, 50, 100, 150, 200]
  expect scale.y(200.0) == 10.0 and scale.y(0.0) == 210.0
}

test "a scale holds every value" (values: List<i16>) {
  scale = Scale.fitting(values.map(value => Int(value)), 5, 0.0, 100.0)
  expect scale.low < scale.high and values.all(value => scale.low <= value <= scale.high)
}

fn labels(first: Str, last: Str) -> Text {
  date_ticks(dates(first, last), 400.0).map(tick => tick.label).join(", ")
}

expect labels("1927-01-01", "2026-12-31") == "1940, 1960, 1980, 2000, 2020"
expect labels("2025-10-15", "2026-02-10") == "Nov, Dec, 2026, Feb"
expect labels("2026-07-20", "2026-08-08") == "21 Jul, 26 Jul, 1 Aug, 6 Aug"
