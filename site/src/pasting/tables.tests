// Draws some weather, writes it as a table in one of many styles, and spoils parts of it. The
// answer is known from the drawing, with no help from the code that reads tables.
import json
import random
import ../rules/calendar { Day, date_of }
import ../rules/examples { day }
import ../rules/station { Weather }
import ../state/saved { SavedStation }
import ./cells { Notation }
import ./pasted { Pasted }
import ./sample_tables { sheet_from }

type DateStyle = dashed | packed | timed | day_first | month_first | split
type Field = date | year | month | day | high | low | rain | decoy

// Each header has a name for the high, the low, the rain, and a column that's none of them.
const headers: List<List<Text>> = [
  ["high", "low", "rain", "snow"],
  ["TMAX", "TMIN", "PRCP", "TMAX_ATTRIBUTES"],
  ["TX", "TN", "RR", "Q_RR"],
  ["Max Temp (°)", "Min Temp (°)", "Total Precip", "Total Snow"],
  ["temperature_2m_max", "temperature_2m_min", "precipitation_sum", "precipitation_hours"],
  ["Maximum", "Minimum", "Rainfall", "Sunshine (min)"],
  ["Max", "Min", "Rain", "Max rain rate"],
]

const missing_marks: List<Text> = [
  "", "M", "NA", "n/a", "NaN", "null", "-", "*", "-9999", "-99.9", "9999.9",
]

const doubtful_marks: List<Text> = ["lots", "1O", "?", "77777", "-7777"]

// `names` is empty if there's no header.
data Style {
  notation: Notation,
  separator: Text,
  dates: DateStyle,
  fields: List<Field>,
  names: List<Text>,
}

// `days` is what should be read, and `bad_lines` are those that should be reported.
data Table { style: Style, text: Text, first: Day, days: List<Weather>, bad_lines: List<Int> }

data Line { text: Text, is_bad: Bool = false }

fn draw_style(edit rng: random.Rng, notation: Notation) -> Style {
  separator = [",", ", ", ";", "\t", "|", "  "][rng.below(6)]
  dates = DateStyle.all[rng.below(6)]
  if dates != :split and rng.chance(0.2) {
    return Style { notation, separator, dates, fields: [:date, :high, :low, :rain], names: [] }
  }

  var fields: List<Field> = [:high, :low, :rain, :decoy]
  rng.shuffle(edit fields)
  if rng.chance(0.3) { fields.pop() }
  if dates == :split { fields.extend([:year, :month, :day]) } else { fields.push(:date) }
  rng.shuffle(edit fields)
  names = headers[rng.below(headers.size)].map(
    name => name.replace(" ", if separator == "  " { "_" } else { " " })
  )
  Style { notation, separator, dates, fields, names }
}

fn Style.header(self) -> Text {
  @fields
    .map(field => if Int(field) < 4 { "{field.name}" } else { "{@names[Int(field) - 4]}" })
    .join(@separator)
}

fn Style.date(self, number: Day) -> Text {
  date = date_of(number)
  match @dates {
    :dashed | :split => "{date}"
    :packed => "{date}".replace("-", "")
    :timed => "{date}T09:00"
    :day_first => "{date.day.zero_pad(2)}.{date.month.zero_pad(2)}.{date.year}"
    :month_first => "{date.month}/{date.day}/{date.year}"
  }
}

fn Style.number(self, field: Field, reading: Int) -> Text {
  if @notation == :tenths { return "{reading}" }
  places = if @notation == :us and field == :rain { 2 } else { 1 }
  (F64(reading) / F64(10.pow(places))).to_fixed(places)
    .replace(".", if @separator == ";" { "," } else { "." })
}

// `cells` are the high, the low and the rain.
fn Style.line(self, number: Day, cells: [Text]) -> Text {
  date = date_of(number)
  by_field: List<Text> = [
    @date(number),
    "{date.year}",
    "{date.month}",
    "{date.day}",
    cells[0],
    cells[1],
    cells[2],
    "7",
  ]
  @fields.map(field => copy by_field[Int(field)]).join(@separator)
}

// Adds a day's line, and returns what a reader should make of it.
fn write_day(
  edit lines: List<Line>,
  edit rng: random.Rng,
  style: Style,
  number: Day,
  risk: F64,
) -> Weather {
  if rng.chance(risk) { return Weather {} }
  low = rng.below(700) - 400
  high = if rng.chance(risk) { low - 1 } else { low + rng.below(3) * rng.below(100) }
  var readings: List<Int?> = [high, low, rng.below(2) * rng.below(900)]
  var cells = List<Text>(), is_bad = false
  for at, field in [Field.high, :low, :rain] {
    cells.push(style.number(field, readings[at] else 0))
    if not style.fields.has(field) {
      readings[at] = none
    } else if rng.chance(risk) {
      (cells[at], readings[at]) = (missing_marks[rng.below(missing_marks.size)], none)
    } else if rng.chance(risk) {
      (cells[at], readings[at]) = (doubtful_marks[rng.below(doubtful_marks.size)], none)
      is_bad = true
    }
  }

  var weather = Weather { high: readings[0], low: readings[1], rain: readings[2] }
  if style.separator == "  " and cells.has("") {
    (weather, is_bad) = (Weather {}, true)
  } else if high < low and weather.high is not none and weather.low is not none {
    (weather, is_bad) = (Weather { rain: weather.rain }, true)
  }

  line = Line { text: style.line(number, cells), is_bad }
  if rng.chance(risk) { lines.push(line) }
  lines.push(line)
  weather
}

// It runs from a 13th, which settles the order of day and month. Its two ends are never spoiled.
fn draw_table(seed: Int, notation: Notation, size: Int) -> Table {
  var rng = random.new(seed), lines = List<Line>(), days = List<Weather>()
  style = draw_style(edit rng, notation)
  first =
    day("{[1700, 1900, 1969, 2000, 2024][rng.below(5)]}-{["02", "07", "12"][rng.below(3)]}-13")
  for at in 0..size {
    risk = if at == 0 or at == size - 1 { 0.0 } else { 0.1 }
    days.push(write_day(edit lines, edit rng, style, first + at, risk))
  }

  rng.shuffle(edit lines)
  if not style.names.is_empty() { lines.insert(0, Line { text: style.header() }) }
  if not style.names.is_empty() and style.separator != "|" and rng.chance(0.3) {
    lines.insert(0, Line { text: "Ames" })
  }

  Table {
    style,
    text: lines.map(line => copy line.text).join(if rng.chance(0.5) { "\n" } else { "\r\n" }),
    first,
    days,
    bad_lines: List.filled_by(lines.size, at => at + 1).filter(number => lines[number - 1].is_bad),
  }
}

test "any table is read, saved and loaded with each reading in its own place" (
  seed: Int,
  notation: Notation,
) {
  drawn = draw_table(seed, notation, 1 + seed.floor_mod(40))
  sheet = sheet_from(drawn.text, notation: notation)
  expect sheet.first == drawn.first and sheet.days == drawn.days
  expect Set.of(sheet.problems.map(problem => problem.line)) == Set.of(drawn.bad_lines)

  written = json.encode(SavedStation(Pasted("Ames", notation, sheet)))
  station = json.decode<SavedStation>(written).load().station()
  expect (station.units == :us) == (notation == :us)
  for at in -1..=drawn.days.size {
    number = drawn.first + at
    loaded = Weather {
      high: station.highs.on(number),
      low: station.lows.on(number),
      rain: station.rain.on(number),
    }

    expect loaded == (drawn.days.get(at) else Weather {})
  }
}

// Damage may cost readings if the reader is told, but it may never change one or add one.
fn expect_no_false_reading(drawn: Table, damaged: Str) {
  sheet = sheet_from(damaged, notation: drawn.style.notation)
  for at, found in sheet.days {
    truth = drawn.days.get(sheet.first + at - drawn.first) else Weather {}
    expect found.high is none or found.high == truth.high
    expect found.low is none or found.low == truth.low
    expect found.rain is none or found.rain == truth.rain
  }

  expect sheet.days == drawn.days or sheet.problems.any(it => not drawn.bad_lines.has(it.line))
}

// Returns the place of one of the table's last good lines, counting from 0.
fn Table.good_line(self, edit rng: random.Rng) -> Int {
  places = List.filled_by(@text.lines().size, at => at).filter(at => not @bad_lines.has(at + 1))
  places[places.size - 1 - rng.below(places.size / 2)]
}

test "whichever cell a line loses, no reading moves to another column" (
  seed: Int,
  notation: Notation,
) {
  drawn = draw_table(seed, notation, 30)
  var rng = random.new(seed), lines: List<Text> = drawn.text.lines().map(line => "{line}")
  at = drawn.good_line(edit rng)
  var cells = lines[at].split_text(drawn.style.separator).list().map(cell => "{cell}")
  _ = cells.remove(rng.below(cells.size))
  lines[at] = cells.join(drawn.style.separator)
  expect_no_false_reading(drawn, lines.join("\n"))
}

test "wherever two quotation marks fall, no reading moves to another day" (
  seed: Int,
  notation: Notation,
) {
  drawn = draw_table(seed, notation, 30)
  var rng = random.new(seed), lines: List<Text> = drawn.text.lines().map(line => "{line}")
  column = rng.below(drawn.style.fields.size)
  for _ in 0..2 {
    at = drawn.good_line(edit rng)
    var cells = lines[at].split_text(drawn.style.separator).list().map(cell => "{cell}")
    cells[column] = "\""
    lines[at] = cells.join(drawn.style.separator)
  }

  expect_no_false_reading(drawn, lines.join("\n")) catch refusal {
    // The marks can hide so many separators that the columns aren't found.
    expect refusal is :broken_quotes | :unknown_columns
  }
}

test "however a second table is headed, none of its lines is read as the first's" (
  seed: Int,
  notation: Notation,
) {
  drawn = draw_table(seed, notation, 30)
  var rng = random.new(seed), text = "{drawn.text}\n"
  (style, dated) = (drawn.style, ["Date", "Fecha"][rng.below(2)])
  heading = style.fields.map(field => {
    "{[dated, "Year", "Month", "Day", "Wind", "T", "Snow depth", "Cloud"][Int(field)]}"
  })

  text.add(["", "\n", "Snowfall\n"][rng.below(3)])
  text.add(heading.join(style.separator))
  if rng.chance(0.3) { text.add(style.separator) }
  text.add(["", "\n-----", "\nAmes", "\n{style.date(drawn.first + 30)}"][rng.below(4)])
  for at in 31..35 {
    text.add("\n{style.line(drawn.first + at, ["9", "4", "0"])}")
  }

  expect_no_false_reading(drawn, text)
}

// A flag's column is named by `pattern`, with the reading's name in place of the #.
data Flagging { pattern: Text, harmless: List<Text>, doubtful: List<Text> }

const flaggings: List<Flagging> = [
  Flagging {
    pattern: "#_ATTRIBUTES",
    harmless: ["", ",,7", "T,,W,2400", "H,,S", "G", "*"],
    doubtful: ["P,,0,", ",X,6", "T,I,0,0700", "H", "I"],
  },
  Flagging {
    pattern: "# Flag",
    harmless: ["", "T", "E"],
    doubtful: ["M", " m", "A", "C", "F", "L"],
  },
  Flagging { pattern: "Q_#", harmless: ["", "    0"], doubtful: ["1", "    9"] },
]

test "a doubtful flag costs its own reading, and no other" (seed: Int) {
  var rng = random.new(seed), order: List<Int> = [0, 1, 2, 3, 4, 5, 6, 7]
  rng.shuffle(edit order)
  flagging = flaggings[rng.below(flaggings.size)]
  names: List<Text> = [
    "Max Temp",
    "Min Temp",
    "Total Precip",
    ["Total Snow", "Max Gust"][rng.below(2)],
  ]
  header = names + names.map(name => flagging.pattern.replace("#", name))
  var text = "date;{order.map(at => copy header[at]).join(";")}"
  var expected = List<Weather>(), lost = 0
  for number in 0..20 {
    var cells: List<Text> = ["20", "10", "0", "0"], readings: List<Int?> = [200, 100, 0, 0]
    for at in 0..4 {
      is_doubtful = 0 < number < 19 and rng.chance(0.3)
      flags = if is_doubtful { flagging.doubtful } else { flagging.harmless }
      cells.push(flags[rng.below(flags.size)])
      if is_doubtful { readings[at] = none }
    }

    text.add("\n{date_of(number)};{order.map(at => copy cells[at]).join(";")}")
    expected.push(Weather { high: readings[0], low: readings[1], rain: readings[2] })
    lost += readings[..3].count(reading => reading is none)
  }

  sheet = sheet_from(text)
  expect sheet.days == expected and sheet.problems.size == lost
}

const period_names: List<Text> = [
  "Days of accumulation of maximum temperature",
  "Days of accumulation of minimum temperature",
  "Period over which rainfall was measured (days)",
]

const one_day: List<Text> = ["", " ", "1", " 1 ", "1.0"]

const other_periods: List<Text> = [
  "2", "10", "11", "31", "0", "-1", "0.5", "1.5", "1+", "two", "NA",
]

test "a period that isn't one day costs its own reading, and no other" (seed: Int) {
  var rng = random.new(seed), order: List<Int> = [0, 1, 2, 3, 4, 5]
  rng.shuffle(edit order)

  // A table may lack a reading's column, or its period's.
  order.truncate(4 + rng.below(3))
  names: List<Text> = ["Maximum temperature", "Minimum temperature", "Rainfall amount"]
  header = names
    + period_names.map(name => if rng.chance(0.3) { " {name.upper_ascii()} " } else { "{name}" })
  var text = "date,{order.map(at => copy header[at]).join(",")}"
  var expected = List<Weather>(), reported = List<Int>()
  for number in 0..20 {
    (rain, tenths) = [("0", 0), ("T", 0), ("30", 300)][rng.below(3)]
    var cells: List<Text> = ["20", "10", rain], readings: List<Int?> = [200, 100, tenths]
    for at in 0..3 {
      is_other = 0 < number < 19 and rng.chance(0.3)
      periods = if is_other { other_periods } else { one_day }
      cells.push(periods[rng.below(periods.size)])
      if not order.has(at) {
        readings[at] = none
      } else if is_other and order.has(at + 3) {
        readings[at] = none
        reported.push(number + 2)
      }
    }

    text.add("\n{date_of(number)},{order.map(at => copy cells[at]).join(",")}")
    expected.push(Weather { high: readings[0], low: readings[1], rain: readings[2] })
  }

  sheet = sheet_from(text)
  expect sheet.days == expected and sheet.problems.map(problem => problem.line) == reported
}

type Entry = dry | wet | blank | unreadable

test "a date that's given several times is kept only if every line agrees" (
  entries: List<(Bool, Entry)>,
) {
  var text = "date,rain\n1970-01-01,1\n1970-01-04,1"
  for (is_third, entry) in entries {
    text.add("\n1970-01-0{if is_third { 3 } else { 2 }},{["0", "5", "", "lots"][Int(entry)]}")
  }

  sheet = sheet_from(text)
  for at, wanted in [false, true] {
    given = Set.of(entries.filter(it => it.0 == wanted).map(it => it.1))
    expected: Int? = if given == Set.of([Entry.dry]) {
      0
    } else if given == Set.of([Entry.wet]) {
      50
    } else {
      none
    }

    expect sheet.days[1 + at].rain == expected
  }
}

// Each is a column's name, and whether it says which station a line is from.
const labelings: List<(Text, Bool)> = [
  ("Station", true),
  (" STATION ID ", true),
  ("Station Name", true),
  ("staid", true),
  ("Climate ID", true),
  ("Station number", true),
  ("Bureau of Meteorology Station Number", true),
  ("Station_ID", true),
  ("wmo_station_number", true),
  ("Station pressure", false),
  ("station_pressure", false),
  ("Station number of gauges", false),
  ("Name", false),
]

// These are ways to write no station, one station and another.
const spellings: List<List<Text>> = [
  ["", " ", "\u{a0}"],
  ["Québec", "QUÉBEC", " québec\u{a0}"],
  ["Québec 2", "QUÉBEC 2 ", "québec 2"],
]

test "a table is refused exactly when its usable lines are from two stations" (seed: Int) {
  var rng = random.new(seed), order: List<Int> = [0, 1, 2, 3]
  rng.shuffle(edit order)
  labels = List.filled_by(2, _ => copy labelings[rng.below(labelings.size)])
  var rows: List<List<Text>> = [[labels[0].0, labels[1].0, "date", "rain"]]
  var seen = Set<(Int, Int)>(), usable = 0
  for number in 0..=rng.below(8) {
    is_usable = number == 0 or rng.chance(0.7)
    var cells = List<Text>()
    for column in 0..2 {
      station = [0, 1, 1, 2][rng.below(4)]
      cells.push(spellings[station][rng.below(3)])
      if is_usable and labels[column].1 { seen.add((column, station)) }
    }

    date: Text = if is_usable { "{date_of(number)}" } else { ["Total", "2099-01-01"][rng.below(2)] }
    rows.insert(1 + rng.below(rows.size), cells + [date, "3"])
    if is_usable { usable += 1 }
  }

  text = rows.map(cells => order.map(at => copy cells[at]).join(",")).join("\n")
  if [0, 1].any(column => seen.has((column, 1)) and seen.has((column, 2))) {
    expect sheet_from(text) fails _
  } else {
    sheet = sheet_from(text)
    expect sheet.days.count(it => it.rain == 30) == usable
  }
}
