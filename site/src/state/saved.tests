import ../pasting/sample_tables { station_from }
import ../rules/examples { day }

test "a station remembers its station columns when it's saved and loaded" {
  kept = station_from("Station,date,high\nAmes,2026-07-01,20")
  expect json.decode<SavedStation>(json.encode(SavedStation(kept))).load().labels
    == [Label { column: "Station", station: "Ames" }]
}

test "a station that was saved without them still loads" {
  kept = json.decode<SavedStation>(
    `{"name":"Old","units":"metric","first":20635,"days":[[200,null,null]]}`
  ).load()
  expect kept.station().highs.on(day("2026-07-01")) == 200 and kept.labels.is_empty()
}
