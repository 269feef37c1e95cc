import random
import ../rules/calendar { date_of }
import ./cells { Notation }
import ./sample_tables { sheet_from, station_from }

fn plus(kept: Pasted, text: Str) -> Pasted { add(kept, sheet_from(text), :metric, false) }

test "a record grows at either end, and dates that neither has are missing" {
  joined = plus(station_from("date,high\n2026-07-03,20"), "date,rain\n2026-07-01,1\n2026-07-05,0")
  expect joined == station_from("date,high,rain\n2026-07-01,,1\n2026-07-03,20,\n2026-07-05,,0")
}

test "tenths may be added to a station in °C, and no other units may be mixed" {
  (earlier, notation) = (each(Notation.all), each(Notation.all))
  kept = station_from("date,high\n2026-07-01,20", notation: earlier)
  offered = sheet_from("date,high\n2026-07-02,21", notation: notation)
  if (earlier == :us) == (notation == :us) {
    expect add(kept, offered, notation, false).days.size == 2
  } else {
    expect add(kept, offered, notation, false) fails Mismatch.other_units(_)
  }
}

// A date's cells are its high, its low and its rain, in tenths.
fn table_of(cells: Map<Int, List<Int?>>) -> Text {
  lines = cells.map((number, readings) => {
    written = readings.map(cell => cell.map(it => Units.metric.number(:rain, it)) else "")
    "{date_of(number)},{written.join(",")}"
  })

  "date,high,low,rain\n{lines.join("\n")}"
}

// The readings are few and close together, so that they often meet, agree and cross.
fn draw_cells(edit rng: random.Rng) -> Map<Int, List<Int?>> {
  var cells = Map<Int, List<Int?>>()
  for _ in 0..=rng.below(6) {
    low = rng.below(3)
    var readings: List<Int?> = [low + rng.below(2), low, rng.below(2)]
    for _ in 0..rng.below(3) { readings[rng.below(3)] = none }
    cells[rng.below(8) - 4] = readings
  }

  cells
}

test "a station that's built by additions is the one that a table of its readings gives" (
  seed: Int,
) {
  var rng = random.new(seed), model = draw_cells(edit rng)
  var station = station_from(table_of(model))
  for _ in 0..4 {
    (offered, is_ticked) = (draw_cells(edit rng), rng.chance(0.5))
    station = add(station, sheet_from(table_of(offered)), :metric, is_ticked)
    for number, readings in offered {
      before: List<Int?> = model.get(number) else [none, none, none]
      var after = copy before
      for at, reading in readings {
        if reading is not none and (is_ticked or before[at] is none) { after[at] = reading }
      }

      if (after[1] else -99) > (after[0] else 99) { (after[0], after[1]) = (before[0], before[1]) }
      model[number] = after
    }

    // Rankings, spells and records are worked out from a Station alone.
    expect station.station() == station_from(table_of(model)).station()
  }
}

// Each has the ways to write one name.
const column_names: List<List<Text>> = [
  ["Station ID", "STATION_ID", " station id"],
  ["Station", "STATION"],
]

const stations: List<List<Text>> = [["", " "], ["Québec", " QUÉBEC"], ["Québec_2"], ["Québec 2"]]

test "a table is refused exactly when a column says otherwise than in any that was taken" (
  seed: Int,
) {
  var rng = random.new(seed), said = Map<Int, Int>(), station: Pasted? = none
  for number in 0..6 {
    var header = "date,rain", line = "{date_of(number)},1", says = Map<Int, Int>()
    for column, names in column_names {
      if rng.chance(0.4) { continue }
      which = [0, 1, 1, 1, 2, 3][rng.below(6)]
      header.add(",{names[rng.below(names.size)]}")
      line.add(",{stations[which][rng.below(stations[which].size)]}")
      if which > 0 { says[column] = which }
    }

    text = "{header}\n{line}"
    if station is some(kept)
        and says.any((column, which) => (said.get(column) else which) != which) {
      expect plus(kept, text) fails Mismatch.other_station(_, _)
      continue
    }

    joined = if station is some(kept) { plus(kept, text) } else { station_from(text) }
    for column, which in says { said[column] = which }
    expect joined.labels.size == said.size
    station = joined
  }
}
