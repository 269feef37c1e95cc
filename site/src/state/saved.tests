import ../pasting/sheet { read_sheet }
import ../rules/examples { day }

test "a station remembers its station columns when it's saved and loaded" {
  sheet = read_sheet("Station,date,high\nAmes,2026-07-01,20", :metric, day("2027-01-08"))
  expect json.decode<Pasted>(json.encode(Pasted("Home", :metric, sheet))).labels
    == [Label { column: "Station", station: "Ames" }]
}

test "a station that was saved without them still loads" {
  kept =
    json.decode<Pasted>(`{"name":"Old","units":"metric","first":20635,"days":[[200,null,null]]}`)
  expect kept.station().highs.on(day("2026-07-01")) == 200 and kept.labels.is_empty()
}
