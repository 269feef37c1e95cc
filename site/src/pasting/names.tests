// What the names of a table's columns say about their figures.
import random
import ../rules/station { Weather }
import ./cells { Notation }
import ./sample_tables { sheet_from }
import ./sheet { Problem, Refusal }

test "inches that a column names aren't read as millimeters" {
  name = each("Rain (in) 24h", "Rain (in) total", "RAIN (IN/DAY)", "Rain (\")")
  text = "date,{name}\n2026-07-01,0.5"
  expect sheet_from(text, notation: :us).days == [Weather { rain: 50 }]
  expect sheet_from(text, notation: each(Notation.metric, :tenths)) fails Refusal.other_units
}

test "tenths that a column names aren't read ten times too large" {
  (name, expected) = each(
    ("Rain (1/10 mm)", [Weather { rain: 5 }, Weather { rain: 84 }]),
    ("Rain (0,1 mm)", [Weather { rain: 5 }, Weather { rain: 84 }]),
    ("Max (1/10 °C)", [Weather { high: 5 }, Weather { high: 84 }]),
  )
  text = "date;{name}\n2026-07-01;5\n2026-07-02;84"
  expect sheet_from(text, notation: :tenths).days == expected
  expect sheet_from(text, notation: each(Notation.metric, :us)) fails Refusal.other_units
}

test "hundredths of an inch are always refused" {
  expect sheet_from(
    "date,Rain (1/100 in)\n2026-07-01,2",
    notation: each(Notation.all),
  ) fails Refusal.other_units
}

fn pick(edit rng: random.Rng, choices: [Text]) -> Text { choices[rng.below(choices.size)] }

// Returns the notations in which a table is read.
fn notations_for(text: Str) -> List<Notation> {
  Notation.all.filter(
    notation => (not sheet_from(text, notation: notation).days.is_empty()) catch refusal {
      expect refusal == :other_units
      false
    }
  )
}

// Each is a reading, the ways to write one of its units, and whether that's metric.
const unit_spellings: List<(Text, List<Text>, Bool)> = [
  ("Rain", ["mm", "millimetres", "mm/day"], true),
  (
    "Rain",
    ["in", "in.", "in/day", "in / 24h", "ins", "inches", "\"", "\u{2033}", "”", "''"],
    false,
  ),
  ("Max", ["°C", "C", "℃", "oC", "deg C"], true),
  ("Min", ["°F", "F", "℉", "oF", "degF"], false),
]

// These are whole units, tenths, and anything finer. The # is the unit.
const scale_spellings: List<List<Text>> = [
  ["#", "in #"],
  [
    "tenths of #", "0.1 #", "0,1 #", "0,10#", ".1 #", "1/10 #", "1 / 10 #", "in 1/10#", "⅒ #",
    "#/10",
  ],
  ["0.01 #", "0,01 #", "1/100 #", "#/100", "0.001 #", "1/1000 #"],
]

test "however a column's units are spelled and placed, it's read in those and no others" (
  seed: Int,
) {
  var rng = random.new(seed)
  for (reading, spellings, is_metric) in unit_spellings {
    for scale, patterns in scale_spellings {
      var units = pick(edit rng, patterns).replace("#", pick(edit rng, spellings))
      if rng.chance(0.3) and not units.contains("oF") { units = units.upper_ascii() }
      units = pick(edit rng, ["(#)", "[#]", "\{#}", "( # )"]).replace("#", units)
      name = pick(edit rng, ["@ #", "@#", "# @", "@ # 24h", "@ # daily", "Daily @ #, observed"])
      header = pick(edit rng, ["date;{name}", "date;@\n;#", "date;@\n2026-06-30;5\ndate;@\n;#"])
      text = "{header.replace("@", reading).replace("#", units)}\n2026-07-01;5"
      suited: List<Notation> = match (scale, is_metric) {
        (0, true) => [:metric]
        (0, false) => [:us]
        (1, true) => [:tenths]
        else => []
      }

      expect (text, notations_for(text)) == (text, suited)
    }
  }
}

test "an \"in\" that leads on to nothing is inches" {
  name = each(
    "Rain in",
    "precip_in",
    "Rain in (24h)",
    "Rain, in, total",
    "Rain in. total",
    "Rain in/24h",
  )
  expect notations_for("date;{name}\n2026-07-01;5") == [:us]
}

test "an \"in\" that leads on to a unit isn't" {
  name =
    each("Rain in mm", "Rain in (mm)", "Rain in 24h (mm)", "Rain.in.mm", "Max in °C", "Max in [°C]")
  expect notations_for("date;{name}\n2026-07-01;5") == [:metric]
}

expect notations_for("date;Rain (0.1/24h)\n2026-07-01;5") == [:tenths]
expect notations_for("date;Rain (1/10 / 24 h)\n2026-07-01;5") == [:tenths]
expect notations_for("date;Rain \{.1 in}\n2026-07-01;5").is_empty()
expect notations_for("date;Max\n;(in ℃)\n2026-07-01;5") == [:metric]

test "words, quotation marks and numbers that only look like units name none" {
  header = each(
    "date,Rain in 24h",
    "date,Rain (in 24 h)",
    "date,rain_in_total",
    "date,Max of day",
    "date,Rain.1",
    "date,Rain gauge 10",
    "date;Rain 1/10/2026",
    "date,Rain “total”",
    "\"date\" \"rain\"",
    "date rain\nNote: \"gauge moved\"",
    "date rain\nAt \"North\"",
    "date;rain\nMean;0,1",
  )
  separator = if header.contains(";") { ";" } else if header.contains(",") { "," } else { " " }
  expect notations_for("{header}\n2026-07-01{separator}5") == Notation.all
}

test "a note or a total below the readings isn't a line of units" {
  aside = each(
    "Mean;0,1 mm",
    "Total;10,1 mm",
    "Note;moved on 1/10",
    "Note;rain came in (see log)",
    "Note;a 5\" gauge",
  )
  expect sheet_from("date;rain\n2026-07-01;5\n{aside}").days == [Weather { rain: 50 }]
}

test "a total below the readings names units by a word" {
  text = "date;high;rain\n2026-07-01;20;2\nTotal;20;2 inches"
  expect sheet_from(text) fails Refusal.other_units
  sheet = sheet_from(text, notation: :us)
  expect sheet.days == [Weather { high: 200, rain: 200 }]
  expect sheet.problems == [Problem { line: 3, message: "It has no valid date." }]
}

test "0,1 mm is a figure below the readings, and tenths above them" {
  below = sheet_from("date;high;rain\n2026-07-01;20;2\nTotal;20;0,1 mm")
  expect below.days == [Weather { high: 200, rain: 20 }]
  expect below.problems == [Problem { line: 3, message: "It has no valid date." }]

  above = "date;high;rain\nTotal;20;0,1 mm\n2026-07-01;20;2"
  expect sheet_from(above) fails Refusal.other_units
  expect sheet_from(above, notation: :tenths).days == [Weather { high: 20, rain: 2 }]
}

// README.md gives this as a known limit.
test "a total of 10.1 mm is taken for tenths, and one of 10.2 mm isn't" {
  text = "date,high,rain\n2026-07-01,20,10.1\nTotal,20,10.1 mm"
  expect sheet_from(text) fails Refusal.other_units
  expect sheet_from(text.replace("10.1", "10.2")).days == [Weather { high: 200, rain: 102 }]
}

test "a week's total, a rate or a percentage isn't taken for the day's reading" {
  (text, expected) = each(
    ("date,Rain (mm/hr),Rain (mm)\n2026-07-01,0.5,6", Weather { rain: 60 }),
    ("date,Precip (%),Precip (mm)\n2026-07-01,20,0", Weather { rain: 0 }),
    ("date,7-day high,High,6-hour rain\n2026-07-01,30,20,4", Weather { high: 200 }),
  )
  expect sheet_from(text).days == [expected]
}

test "a name that gives one day is the day's reading" {
  name = each("24-hour rainfall (mm)", "1-day precip", "Rain (mm/day)", "Rain in mm")
  expect sheet_from("date,temperature_2m_max,{name}\n2026-07-01,20,6").days
    == [Weather { high: 200, rain: 60 }]
}

// Each is a reading's names, and the weather when its cell is 6.
const readings: List<(List<Text>, Weather)> = [
  (["High", "TMAX", "Max temp (°C)"], Weather { high: 60 }),
  (["Low", "TN", "temperature_2m_min"], Weather { low: 60 }),
  (["Rain", "Precip", "Total rainfall (mm)", "PRCP"], Weather { rain: 60 }),
]

// `period` is a part of a column's name, which says whether the column has the day's own reading.
fn expect_use(edit rng: random.Rng, period: Str, is_daily: Bool) {
  (names, own) = readings[rng.below(readings.size)]
  var name = pick(edit rng, ["# @", "@ #", "@_#", "@ (#)", "Daily @, #"])
  name = name.replace("@", pick(edit rng, names)).replace("#", period)
  if rng.chance(0.3) { name = name.upper_ascii() }
  alone = "date;{name}\n2026-07-01;6"
  if is_daily {
    expect sheet_from(alone).days == [own]
    return
  }

  expect sheet_from(alone) fails Refusal.unknown_columns
  plain = pick(edit rng, names)
  expect sheet_from("date;{name};{plain}\n2026-07-01;9;6").days == [own]
  expect sheet_from("date;{plain};{name}\n2026-07-01;6;9").days == [own]

  // Nor are its lines read under another table's header.
  expect sheet_from("date;{plain}\n2026-06-30;6\n{alone}").days == [own]
  expect sheet_from("date;{plain}\n{alone}") fails Refusal.no_readings
}

test "a column for so many days or hours is used exactly when they make one day" (seed: Int) {
  var rng = random.new(seed)
  for (unit, hours) in [("day", 24), ("hour", 1), ("hr", 1), ("h", 1)] {
    for count in [1, 24, rng.below(8), rng.below(400)] {
      number = pick(edit rng, ["{count}", count.zero_pad(2), "{count}.0"])
      joint = pick(edit rng, ["", " ", "-", "_", "–", "\u{a0}"])
      expect_use(edit rng, "{number}{joint}{unit}", count * hours == 24)
    }
  }
}

test "a rate, a percentage or part of a day is never used" (seed: Int) {
  var rng = random.new(seed)
  for period in [
    "/hr", "/ hour", "h-1", "hr", "24h/h", "/hr 24h", "%", "24h %", "％", "0.5 day", "1/2 day",
    "½ day", "2,1 day", "1.24h", "24h 7-day", "h6", "06-18h", "6h-18h",
  ] {
    expect_use(edit rng, period, false)
  }
}

test "a time of day, a height or another number isn't taken for a period" (seed: Int) {
  var rng = random.new(seed)
  for period in [
    "day", "/day", "day-1", "/24h", "h24", "24 (hr)", "0-24h", "9-9h", "09h–09h", "0900 hr",
    "09:00 h", "7h30", "2026", "(2) day",
  ] {
    expect_use(edit rng, period, true)
  }
}
