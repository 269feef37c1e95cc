import random
import ../rules/station { Weather }
import ./days { Problem }
import ./refusal { Refusal }
import ./sample_tables { pick, sheet_from }

test "half an inch of rain isn't read as half a millimeter" {
  header = each("date,rain (in)", "date,rain\n,inches")
  expect sheet_from("{header}\n2026-07-01,0.5") fails Refusal.other_units
}

test "inches that a column names aren't read as millimeters" {
  name = each("Rain (in) 24h", "Rain (in) total", "RAIN (IN/DAY)", "Rain (\")")
  text = "date,{name}\n2026-07-01,0.5"
  expect sheet_from(text, notation: :us).days == [Weather { rain: 50 }]
  expect sheet_from(text, notation: each(Notation.metric, :tenths)) fails Refusal.other_units
}

test "tenths that a column names aren't read ten times too large" {
  (name, expected) = each(
    ("Rain (1/10 mm)", [Weather { rain: 5 }, Weather { rain: 84 }]),
    ("Rain (0,1 mm)", [Weather { rain: 5 }, Weather { rain: 84 }]),
    ("Max (1/10 °C)", [Weather { high: 5 }, Weather { high: 84 }]),
  )
  text = "date;{name}\n2026-07-01;5\n2026-07-02;84"
  expect sheet_from(text, notation: :tenths).days == expected
  expect sheet_from(text, notation: each(Notation.metric, :us)) fails Refusal.other_units
}

test "hundredths of an inch are always refused" {
  expect sheet_from(
    "date,Rain (1/100 in)\n2026-07-01,2",
    notation: each(Notation.all),
  ) fails Refusal.other_units
}

// Returns the notations in which a table is read.
fn notations_for(text: Str) -> List<Notation> {
  Notation.all.filter(
    notation => (not sheet_from(text, notation: notation).days.is_empty()) catch refusal {
      expect refusal == :other_units
      false
    }
  )
}

// Each is a reading, the ways to write one of its units, and whether that's metric.
const unit_spellings: List<(Text, List<Text>, Bool)> = [
  ("Rain", ["mm", "millimetres", "mm/day"], true),
  (
    "Rain",
    ["in", "in.", "in/day", "in / 24h", "ins", "inches", "Inches", "\"", "\u{2033}", "”", "''"],
    false,
  ),
  ("Max", ["°C", "degrees Celsius", "C", "℃", "oC", "deg C"], true),
  ("Min", ["°F", "degrees F", "F", "℉", "oF", "degF"], false),
]

// These are whole units, tenths, and anything finer. The # is the unit.
const scale_spellings: List<List<Text>> = [
  ["#", "in #"],
  [
    "tenths of #", "0.1 #", "0,1 #", "0,10#", ".1 #", "1/10 #", "1 / 10 #", "in 1/10#", "⅒ #",
    "#/10",
  ],
  ["0.01 #", "0,01 #", "1/100 #", "#/100", "0.001 #", "1/1000 #"],
]

fn suited_to(scale: Int, is_metric: Bool) -> List<Notation> {
  match (scale, is_metric) {
    (0, true) => [:metric]
    (0, false) => [:us]
    (1, true) => [:tenths]
    else => []
  }
}

// The units are tried in the column's name, in a line below it, and below a second header.
fn expect_read_in(suited: [Notation], reading: Str, units: Str) {
  cell = if units.has('"') { "\"{units.replace("\"", "\"\"")}\"" } else { "{units}" }
  for header in [
    "date;{reading} ({units})",
    "date;{reading}\n;{cell}",
    "date;{reading}\n2026-06-30;5\ndate;{reading}\n;{cell}",
  ] {
    expect (header, notations_for("{header}\n2026-07-01;5")) == (header, suited)
  }
}

test "a table that names its units is read in those, and in no others" {
  (reading, spellings, is_metric) = each(unit_spellings)
  for scale, patterns in scale_spellings {
    for pattern in patterns {
      for spelling in spellings {
        expect_read_in(suited_to(scale, is_metric), reading, pattern.replace("#", spelling))
      }
    }
  }
}

test "degrees suit any notation, and tenths alone suit one" {
  expect_read_in(Notation.all, "Max", "degrees")
  expect_read_in([:tenths], "Rain", "in tenths")
}

test "centimeters are never read, and a column that has them in its name isn't even found" {
  notation = each(Notation.all)
  expect sheet_from(
    "date,rain (cm)\n2026-07-01,5",
    notation: notation,
  ) fails Refusal.unknown_columns
  for header in ["date,rain\n,cm", "date,rain\n2026-06-30,5\ndate,rain\n,cm"] {
    expect sheet_from("{header}\n2026-07-01,5", notation: notation) fails Refusal.other_units
  }
}

test "however a column's units are spelled and placed, it's read in those and no others" (
  seed: Int,
) {
  var rng = random.new(seed)
  for (reading, spellings, is_metric) in unit_spellings {
    for scale, patterns in scale_spellings {
      var units = pick(edit rng, patterns).replace("#", pick(edit rng, spellings))
      if rng.chance(0.3) and not units.contains("oF") { units = units.upper_ascii() }
      units = pick(edit rng, ["(#)", "[#]", "\{#}", "( # )"]).replace("#", units)
      name = pick(edit rng, ["@ #", "@#", "# @", "@ # 24h", "@ # daily", "Daily @ #, observed"])
      header = pick(edit rng, ["date;{name}", "date;@\n;#", "date;@\n2026-06-30;5\ndate;@\n;#"])
      text = "{header.replace("@", reading).replace("#", units)}\n2026-07-01;5"
      expect (text, notations_for(text)) == (text, suited_to(scale, is_metric))
    }
  }
}

test "an \"in\" that leads on to nothing is inches" {
  name = each(
    "Rain in",
    "precip_in",
    "Rain in (24h)",
    "Rain, in, total",
    "Rain in. total",
    "Rain in/24h",
  )
  expect notations_for("date;{name}\n2026-07-01;5") == [:us]
}

test "an \"in\" that leads on to a unit isn't" {
  name =
    each("Rain in mm", "Rain in (mm)", "Rain in 24h (mm)", "Rain.in.mm", "Max in °C", "Max in [°C]")
  expect notations_for("date;{name}\n2026-07-01;5") == [:metric]
}

expect notations_for("date;Rain (0.1/24h)\n2026-07-01;5") == [:tenths]
expect notations_for("date;Rain (1/10 / 24 h)\n2026-07-01;5") == [:tenths]
expect notations_for("date;Rain \{.1 in}\n2026-07-01;5").is_empty()
expect notations_for("date;Max\n;(in ℃)\n2026-07-01;5") == [:metric]

test "words, quotation marks and numbers that only look like units name none" {
  header = each(
    "date,Rain in 24h",
    "date,Rain (in 24 h)",
    "date,rain_in_total",
    "date,Max of day",
    "date,Rain.1",
    "date,Rain gauge 10",
    "date;Rain 1/10/2026",
    "date,Rain “total”",
    "\"date\" \"rain\"",
    "date rain\nNote: \"gauge moved\"",
    "date rain\nAt \"North\"",
    "date;rain\nMean;0,1",
  )
  separator = if header.contains(";") { ";" } else if header.contains(",") { "," } else { " " }
  expect notations_for("{header}\n2026-07-01{separator}5") == Notation.all
}

test "a note or a total below the readings isn't a line of units" {
  aside = each("0,1 mm", "moved on 1/10", "mm/100", "in (24h)", "5\"", "oF")

  // The 20 keeps the line from being another table's heading, so the next one is still read.
  sheet = sheet_from("date;high;rain\n2026-07-01;;5\nNote;20;{aside}\n2026-07-02;;6")
  expect sheet.days == [Weather { rain: 50 }, Weather { rain: 60 }]
  expect sheet.problems == [Problem { line: 3, message: "It has no valid date." }]
  expect sheet_from("date;high;rain\nNote;20;{aside}\n2026-07-01;;5") fails Refusal.other_units
}

test "a line that's taken for another table's heading names no units for this one" {
  heading = each(
    "Mean;0,1 mm",
    "Total;10,1 mm",
    "Total;2 inches",
    "Note;moved on 1/10",
    "Note;rain came in (see log)",
    "Note;a 5\" gauge",
  )
  sheet = sheet_from("date;rain\n2026-07-01;5\n{heading}")
  expect sheet.days == [Weather { rain: 50 }]
  expect sheet.problems
    == [Problem { line: 3, message: "It’s in another table, whose columns may differ." }]
}

test "in a note, an \"in\" is inches only at the end, or just before a slash" {
  text = "date;high;rain\n2026-07-01;20;2\nTotal;20;"
  expect notations_for(text + each("2 in", "2 in/day")) == [:us]
  expect notations_for(text + each("2 in all", "2 rain/day")) == Notation.all
}

test "a total below the readings names units by a word" {
  text = "date;high;rain\n2026-07-01;20;2\nTotal;20;2 inches"
  expect sheet_from(text) fails Refusal.other_units
  sheet = sheet_from(text, notation: :us)
  expect sheet.days == [Weather { high: 200, rain: 200 }]
  expect sheet.problems == [Problem { line: 3, message: "It has no valid date." }]
}

test "0,1 mm is a figure below the readings, and tenths above them" {
  below = sheet_from("date;high;rain\n2026-07-01;20;2\nTotal;20;0,1 mm")
  expect below.days == [Weather { high: 200, rain: 20 }]
  expect below.problems == [Problem { line: 3, message: "It has no valid date." }]

  above = "date;high;rain\nTotal;20;0,1 mm\n2026-07-01;20;2"
  expect sheet_from(above) fails Refusal.other_units
  expect sheet_from(above, notation: :tenths).days == [Weather { high: 20, rain: 2 }]
}

// README.md gives this as a known limit.
test "a total of 10.1 mm is taken for tenths, and one of 10.2 mm isn't" {
  text = "date,high,rain\n2026-07-01,20,10.1\nTotal,20,10.1 mm"
  expect sheet_from(text) fails Refusal.other_units
  expect sheet_from(text.replace("10.1", "10.2")).days == [Weather { high: 200, rain: 102 }]
}
