import ./station { Weather }

fn lengths(kind: SpellKind, threshold: Threshold, days: [Weather]) -> List<Int> {
  spells_at(Station("Test", :metric, 0, days), kind, threshold).map(spell => spell.days())
}

test "a hot spell needs three highs, and a dry spell seven readings of rain" {
  var days = List<Weather>()
  for length in [2, 3, 6, 7] {
    days.grow_by(length, Weather { high: 300, low: 0, rain: 9 })
    days.push(Weather { high: 299, low: 0, rain: 10 })
  }

  expect lengths(:hot, :at_least(300), days) == [3, 6, 7]
  expect lengths(:dry, :under(10), days) == [7]
}

test "hot begins at the first degree that under one day in twenty reaches" (drawn: List<i8?>) {
  // The twenty extra highs put the answer below the very hottest day.
  highs = drawn.map(high => high.map(it => Int(it))) + List.filled_by(20, i => some(i * 10 - 120))
  measured = highs.filter_map(high => high)
  var degrees = -20
  while measured.count(high => high >= degrees * 10) * 20 >= measured.size { degrees += 1 }
  expect usual_hot_degrees(Station("Test", :metric, 0, highs.map(high => Weather { high })))
    == degrees
}
