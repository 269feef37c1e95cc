// A column is used only if its name says that it has one day's readings.
import random
import ../rules/station { Weather }
import ./refusal { Refusal }
import ./sample_tables { pick, sheet_from }

test "a week's total, a rate or a percentage isn't taken for the day's reading" {
  (text, expected) = each(
    ("date,Rain (mm/hr),Rain (mm)\n2026-07-01,0.5,6", Weather { rain: 60 }),
    ("date,Precip (%),Precip (mm)\n2026-07-01,20,0", Weather { rain: 0 }),
    ("date,7-day high,High,6-hour rain\n2026-07-01,30,20,4", Weather { high: 200 }),
  )
  expect sheet_from(text).days == [expected]
}

test "a name that gives one day is the day's reading" {
  name = each("24-hour rainfall (mm)", "1-day precip", "Rain (mm/day)", "Rain in mm")
  expect sheet_from("date,temperature_2m_max,{name}\n2026-07-01,20,6").days
    == [Weather { high: 200, rain: 60 }]
}

// Each is a reading's names, and the weather when its cell is 6.
const readings: List<(List<Text>, Weather)> = [
  (["High", "TMAX", "Max temp (°C)"], Weather { high: 60 }),
  (["Low", "TN", "temperature_2m_min"], Weather { low: 60 }),
  (["Rain", "Precip", "Total rainfall (mm)", "PRCP"], Weather { rain: 60 }),
]

// `period` is a part of a column's name, which says whether the column has the day's own reading.
fn expect_use(edit rng: random.Rng, period: Str, is_daily: Bool) {
  (names, own) = readings[rng.below(readings.size)]
  var name = pick(edit rng, ["# @", "@ #", "@_#", "@ (#)", "Daily @, #"])
  name = name.replace("@", pick(edit rng, names)).replace("#", period)
  if rng.chance(0.3) { name = name.upper_ascii() }
  alone = "date;{name}\n2026-07-01;6"
  if is_daily {
    expect sheet_from(alone).days == [own]
    return
  }

  expect sheet_from(alone) fails Refusal.unknown_columns
  plain = pick(edit rng, names)
  expect sheet_from("date;{name};{plain}\n2026-07-01;9;6").days == [own]
  expect sheet_from("date;{plain};{name}\n2026-07-01;6;9").days == [own]

  // Nor are its lines read under another table's header.
  expect sheet_from("date;{plain}\n2026-06-30;6\n{alone}").days == [own]
  expect sheet_from("date;{plain}\n{alone}") fails Refusal.no_readings
}

test "a column for so many days or hours is used exactly when they make one day" (seed: Int) {
  var rng = random.new(seed)
  for (unit, hours) in [("day", 24), ("hour", 1), ("hr", 1), ("h", 1)] {
    for count in [1, 24, rng.below(8), rng.below(400)] {
      number = pick(edit rng, ["{count}", count.zero_pad(2), "{count}.0"])
      joint = pick(edit rng, ["", " ", "-", "_", "–", "\u{a0}"])
      expect_use(edit rng, "{number}{joint}{unit}", count * hours == 24)
    }
  }
}

test "a rate, a percentage or part of a day is never used" (seed: Int) {
  var rng = random.new(seed)
  for period in [
    "/hr", "/ hour", "h-1", "hr", "24h/h", "/hr 24h", "%", "24h %", "％", "0.5 day", "1/2 day",
    "½ day", "2,1 day", "1.24h", "24h 7-day", "h6", "06-18h", "6h-18h",
  ] {
    expect_use(edit rng, period, false)
  }
}

test "a time of day, a height or another number isn't taken for a period" (seed: Int) {
  var rng = random.new(seed)
  for period in [
    "day", "/day", "day-1", "/24h", "h24", "24 (hr)", "0-24h", "9-9h", "09h–09h", "0900 hr",
    "09:00 h", "7h30", "2026", "(2) day",
  ] {
    expect_use(edit rng, period, true)
  }
}
