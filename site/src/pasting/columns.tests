test "NOAA's columns are found, and not their attributes" {
  expect from_header(["STATION", "DATE", "PRCP_ATTRIBUTES", "PRCP", "TMIN", "TMAX"])
    == Columns { date: :whole(1), high: 5, low: 4, rain: 3 }
}

test "a date may be in three columns" {
  columns = from_header([
    "Year", "Month", "Day", "Spd of Max Gust", "Max Temp (°C)", "Total Rain (mm)",
    "Total Precip (mm)",
  ])
  expect columns == Columns { date: :split(0, 1, 2), high: 4, low: none, rain: 6 }
  expect columns?.date_in(["1950", " 3", "09"]) == "1950-3-09"
}

expect from_header(["2026-07-04", "20", "10", "0"]) is none
expect from_header(["Date", "Wind"]) is none
