import random
import ../rules/examples { day }
import ./cells { Notation }
import ./labels { Label }
import ./sample_tables { sheet_from, station_from }

const two_days = Pasted {
  name: "Ames",
  notation: :metric,
  first: day("2026-07-01"),
  days: [Weather { high: 5, low: -3 }, Weather { rain: 1204 }],
}

expect as_csv(two_days)
  == "\u{feff}Date,High (°C),Low (°C),Rain (mm)\n2026-07-01,0.5,-0.3,\n2026-07-02,,,120.4\n"

test "any readings come back the same, with what the station remembers" (seed: Int, units: Units) {
  var rng = random.new(seed)
  notation: Notation = if units == :us { :us } else { :metric }
  var kept = Pasted { ..two_days, notation, first: rng.below(100_000) - 90_000 }
  for _ in 0..rng.below(30) {
    low = rng.below(1200) - 900
    var readings: List<Int?> = [low + rng.below(300), low, rng.below(2) * rng.below(8000)]
    for _ in 0..rng.below(6) { readings[rng.below(3)] = none }
    kept.days.insert(1, Weather { high: readings[0], low: readings[1], rain: readings[2] })
  }

  for column in ["STATION_ID", "Station name", "WMO station number"] {
    station = ["007", "Ames, IA", "Québec; \"Nord\" | 2", "2026-07-01"][rng.below(4)]
    if rng.chance(0.5) { kept.labels.push(Label { column, station }) }
  }

  sheet = sheet_from(as_csv(kept), notation: notation)
  expect Pasted("Ames", notation, sheet) == kept and sheet.problems.is_empty()
}

expect as_csv(Pasted { ..two_days, notation: :tenths }) == as_csv(two_days)

test "no station's name costs a reading" (name: Text) {
  station = each(name, "a\nb\nc\nd", "a,b,c,d,e\nf", "a;b;c;d;e;f;g;h", "=1+1")
  kept = Pasted { ..two_days, labels: [Label { column: "Station", station }] }
  expect station_from(as_csv(kept)).days == kept.days
}

test "a station's name can't run as a formula" {
  kept = Pasted { ..two_days, labels: [Label { column: "Station", station: "=1+1" }] }
  expect sheet_from(as_csv(kept)).labels[0].station == "'=1+1"
}

test "999 mm that came in tenths is written, but is a mark when it's pasted back" {
  sheet =
    sheet_from(as_csv(Pasted { ..two_days, days: [Weather { high: 200, low: 100, rain: 9990 }] }))
  expect sheet.days[0].high == 200 and sheet.days[0].rain is none and sheet.problems.size == 1
}

test "the byte-order mark spoils no first column, even in a second download below the first" {
  labels: List<Label> = each(
    [],
    [Label { column: "Station", station: "North" }],
    [Label { column: "WMO, station number", station: "7" }],
  )
  kept = Pasted { ..two_days, labels }
  expect station_from(as_csv(kept)) == kept

  later = Pasted { ..kept, first: kept.first + 2 }
  expect station_from(as_csv(kept) + as_csv(later))
    == Pasted { ..kept, days: kept.days + later.days }
}
