// What the names of a table's columns say about their figures.
import ../rules/examples { day }
import ../rules/station { Weather }
import ./cells { Notation }
import ./sheet { Refusal, read_sheet }

fn days_in(text: Str, notation: Notation) -> List<Weather> {
  read_sheet(text, notation, day("2027-01-08")).days
}

test "inches that a column names aren't read as millimeters" {
  name = each("Rain (in) 24h", "Rain (in) total", "RAIN (IN/DAY)", "Rain (\")")
  text = "date,{name}\n2026-07-01,0.5"
  expect days_in(text, :us) == [Weather { rain: 50 }]
  expect days_in(text, each(Notation.metric, :tenths)) fails Refusal.other_units
}

test "tenths that a column names aren't read ten times too large" {
  (name, expected) = each(
    ("Rain (1/10 mm)", [Weather { rain: 5 }, Weather { rain: 84 }]),
    ("Rain (0,1 mm)", [Weather { rain: 5 }, Weather { rain: 84 }]),
    ("Max (1/10 °C)", [Weather { high: 5 }, Weather { high: 84 }]),
  )
  text = "date;{name}\n2026-07-01;5\n2026-07-02;84"
  expect days_in(text, :tenths) == expected
  expect days_in(text, each(Notation.metric, :us)) fails Refusal.other_units
}

test "hundredths of an inch are always refused" {
  expect days_in("date,Rain (1/100 in)\n2026-07-01,2", each(Notation.all)) fails Refusal.other_units
}
