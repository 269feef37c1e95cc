import ./station { Weather }
import ./units { Units }

fn gauge(units: Units, readings: [Reading?]) -> Station {
  Station("Test", units, 0, readings.map(rain => Weather { high: 200, rain }))
}

test "a day is wet at 1.0 mm or 0.04 in, and dry just under that" {
  (units, wet) = each((Units.metric, 10), (Units.us, 4))
  station = gauge(units, [50, wet, wet - 1, 0, 70])
  expect last_wet_day(station, 3) == WetDay { day: 1, rain: wet } and dry_days_by(station, 3) == 2
  expect last_wet_day(station, 1) == WetDay { day: 1, rain: wet } and dry_days_by(station, 1) == 0
}

test "a missing day ends the count, but doesn't hide the wet day before it" {
  station = gauge(:metric, [50, 0, none, 0, 0])
  expect [0, 1, 2, 3, 4].map(last => dry_days_by(station, last)) == [0, 1, 0, 1, 2]
  expect last_wet_day(station, each(0..=4)) == WetDay { day: 0, rain: 50 }
}

test "with no earlier wet day, the count goes back to the first reading" {
  station = gauge(:metric, [0, 0, 0, 80])
  expect last_wet_day(station, 2) is none and dry_days_by(station, 2) == 3
}
