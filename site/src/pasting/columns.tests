import ../rules/station { Measure }

test "NOAA's columns are found, and not their attributes" {
  expect from_header(["STATION", "DATE", "PRCP_ATTRIBUTES", "PRCP", "TMIN", "TMAX"])
    == Columns { date: :whole(1), high: 5, low: 4, rain: 3 }
}

test "a date may be in three columns" {
  columns = from_header([
    "Year", "Month", "Day", "Spd of Max Gust", "Max Temp (°C)", "Total Rain (mm)",
    "Total Precip (mm)",
  ])
  expect columns == Columns { date: :split(0, 1, 2), high: 4, low: none, rain: 6 }
  expect columns?.date_in(["1950", " 3", "09"]) == "1950-3-09"
}

expect from_header(["2026-07-04", "20", "10", "0"]) is none
expect from_header(["Date", "Wind"]) is none

test "a column that only sounds like a reading isn't taken for one" {
  name = each(
    "Sunshine (min)",
    "Max rain rate",
    "Max UV",
    "High tide",
    "Max/Min",
    "Record high temp",
    "Record lows",
    "Highs/Lows",
    "Normal rain",
    "Chance of rain",
    "Max sea temperature",
    "Date of max temp",
    "Precip type",
    "Rain MTD",
    "Feels like max temp",
  )
  expect from_header(["Date", name, "Max", "Min", "Rain"])
    == Columns { date: :whole(0), high: 2, low: 3, rain: 4 }
  expect from_header(["Date", name]) is none
}

test "a name with a word that the page doesn't know is never a reading" (
  letters: List<u8>,
  comes_first: Bool,
) {
  word = "z{letters.map(letter => "{Char(97 + letter % 26)}").join("")}"
  known = each("High", "TMAX", "Max temp", "Low", "TN", "Minimum temperature", "Rain", "PRCP")
  name = if comes_first { "{word} {known}" } else { "{known} ({word})" }
  expect from_header(["Date", name]) is none and from_header(["Date", known]) is not none
  expect from_header(["Date", name, "Max", "Min", "Rain"])
    == Columns { date: :whole(0), high: 2, low: 3, rain: 4 }
}

test "rain goes by many names" {
  name = each(
    "Rainfall amount (millimetres)",
    "PRCP (tenths of mm)",
    "prcp (mm/day)",
    "rain_sum",
    "precip_in",
    "24 hr precipitation (inches)",
    "Rain gauge",
  )
  expect from_header(["Date", name]) == Columns { date: :whole(0), high: none, low: none, rain: 1 }
}

test "a high goes by many names" {
  name = each(
    "High (°F)",
    "Daily max",
    "Max temps (oC)",
    "T_max",
    "TMAX (whole degrees)",
    "MaxTemperature",
    "Maximum temperature (Degree C)",
    "max_air_temp",
    "Température max",
  )
  expect from_header(["Date", name]) == Columns { date: :whole(0), high: 1, low: none, rain: none }
}

test "highs and lows may be plural, as the page has them" {
  (highs, lows) = each(("Highs", "Lows"), (Measure.high.label, Measure.low.label))
  expect from_header(["Date", lows, highs])
    == Columns { date: :whole(0), high: 2, low: 1, rain: none }
}

expect from_header(["Daily rain by date"]) is none
