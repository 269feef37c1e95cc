import ./sample_tables { station_from }

test "a station is the same in tenths, but not with other units, dates, readings, labels or name" {
  kept = station_from("date,high\n2026-07-01,20")
  expect kept.is_same_station(station_from("date,high\n2026-07-01,200", notation: :tenths))
  other = each(
    station_from("date,high\n2026-07-01,20", notation: :us),
    station_from("date,high\n2026-07-02,20"),
    station_from("date,high\n2026-07-01,21"),
    station_from("Station,date,high\nNorth,2026-07-01,20"),
    Pasted { ..kept, name: "Boone" },
  )
  expect not kept.is_same_station(other)
}
