// Works out which of a table's columns hold what, from the names that weather services give them.
import unicode
import ./cells { Notation, read_cell }
import ./names { has_inch_mark, may_be_daily, terms_in }

pub type DateColumns = whole(Int) | split(year: Int, month: Int, day: Int)

pub data Columns { date: DateColumns, high: Int?, low: Int?, rain: Int? }

pub const without_header = Columns { date: :whole(0), high: 1, low: 2, rain: 3 }

const high_words = "high highs tmax tx max maximum maxt maxtemp tempmax maxtemperature"
const low_words = "low lows tmin tn min minimum mint mintemp tempmin mintemperature"
const precipitation_words = "prcp precip precipitation pcpn rr"

const celsius_words = "c oc degc tempc temperaturec celsius centigrade"
const fahrenheit_words = "f degf tempf temperaturef fahrenheit"
const millimeter_words = "mm millimeter millimeters millimetre millimetres"
const inch_words = "ins inch inches"

// All sorts of things have a "max", or are about rain without being the day's total. So a reading's
// name can have only these other words. "Température" falls into two, at its accent.
const plain_words = "of in daily day h hr hour observed obs tenths whole"
const temperature_words = "t temp temps temperature temperatures temperatur temperatura rature m air outdoor outside daytime night overnight deg degree degrees {celsius_words} {fahrenheit_words}"
const rain_words = "rain rainfall total sum amount amt gauge {millimeter_words} {inch_words}"

const station_names: List<Text> = ["station", "station id", "station name", "staid", "climate id"]

// It's none unless the row names a date and at least one kind of reading.
pub fn from_header(row: [Text]) -> Columns? {
  columns = Columns {
    date: try date_columns(row),
    high: reading_column(row, high_words, temperature_words),
    low: reading_column(row, low_words, temperature_words),
    // If a table has both, its precipitation includes melted snow and its rain doesn't.
    rain: reading_column(row, precipitation_words, rain_words)
      else reading_column(row, "rain rainfall", rain_words),
  }

  if columns.high is none and columns.low is none and columns.rain is none { return none }
  columns
}

// A table of weekly totals has a header too, though none of its columns can be used.
pub fn is_header(row: [Text]) -> Bool {
  date_columns(row) is not none and row.any(name => {
    is_called(name, high_words, temperature_words)
      or is_called(name, low_words, temperature_words)
      or is_called(name, "{precipitation_words} rain rainfall", rain_words)
  })
}

pub fn date_columns(row: [Text]) -> DateColumns? {
  if column_called(row, "year") is some(year)
      and column_called(row, "month") is some(month)
      and column_called(row, "day") is some(day) {
    return :split(year, month, day)
  }

  dated = row.find_where(name => has_any(name, "date datum datetime"))
  :whole(dated else column_called(row, "day") else try column_called(row, "time"))
}

// Returns each column that says which station a row is from.
pub fn station_columns(header: [Text]) -> List<Int> {
  var found = List<Int>()
  for at, name in header {
    if is_station_column(name) { found.push(at) }
  }

  found
}

pub fn is_station_column(name: Str) -> Bool {
  key = station_column_key(name)
  station_names.has(key) or key.ends_with("station number")
}

// Two station columns have the same name if they have the same key.
pub fn station_column_key(name: Str) -> Text { unicode.name_key(name.replace("_", " ")) }

fn column_called(row: [Text], wanted: Str) -> Int? {
  row.find_where(name => name.trim().equals_no_case_ascii(wanted))
}

fn reading_column(row: [Text], words: Str, other_words: Str) -> Int? {
  row.find_where(name => is_called(name, words, other_words) and may_be_daily(name))
}

fn is_called(name: Str, words: Str, other_words: Str) -> Bool {
  has_any(name, words) and has_only(name, "{words} {other_words} {plain_words}")
}

// Whether a column's name, or the units below it, show that it isn't written in this notation.
pub fn names_other_units(label: Str, notation: Notation) -> Bool {
  name = with_degrees_as_letters(label).replace("in/", "inches ")

  // A bare 0.1 is a figure, in a line of totals.
  if words_in(name).is_empty() { return false }
  is_metric = has_any(name, "{celsius_words} {millimeter_words}")
  is_us = has_any(name, "{fahrenheit_words} {inch_words}") or words_in(name).last() == "in"
  is_in_tenths = has_any(name, "tenths") or name.contains("0.1")
  if has_any(name, "cm hundredths") or name.contains("0.01") { return true }
  match notation {
    :metric => is_us or is_in_tenths
    :us => is_metric or is_in_tenths
    :tenths => is_us or (is_metric and not is_in_tenths)
  }
}

fn with_degrees_as_letters(label: Str) -> Text { label.replace("℃", " c").replace("℉", " f") }

// Puts a word in front of a heading for each unit that it gives by a sign or a fraction.
pub fn with_units_in_words(label: Str) -> Text {
  // A bare 0,1 is a figure.
  if read_cell(label, :temperature, :metric) != :unreadable { return label }
  var words = if has_sign_for_inches(with_degrees_as_letters(label)) { "inches " } else { "" }
  for term in terms_in(label) {
    if term.text == "oF" { words.add("fahrenheit ") }
    if term.divides_by(10) { words.add("tenths ") }
    if term.divides_by(100) or term.divides_by(1000) { words.add("hundredths ") }
  }

  words + label
}

// An "in" is a plain word only if it leads on to something, as in "Rain in 24h" and "Rain in (mm)".
fn has_sign_for_inches(label: Str) -> Bool {
  if not has_only(label, "{precipitation_words} {rain_words} {plain_words} per") { return false }
  endings = if has_any(label, "{millimeter_words} tenths") { ")]}/" } else { ")]}/([\{,;" }
  has_inch_mark(label) or terms_in(label).any(term => {
    term.is_word("in") and (term.is_followed_by(endings) or term.after.starts_with(". "))
  })
}

fn has_only(name: Str, words: Str) -> Bool {
  allowed = words_in(words)
  words_in(name).all(word => allowed.has(word))
}

fn has_any(name: Str, words: Str) -> Bool {
  wanted = words_in(words)
  words_in(name).any(word => wanted.has(word))
}

pub fn words_in(name: Str) -> List<Text> {
  letters = name.lower_ascii().bytes.map(byte => if byte is 'a'..='z' { byte } else { ' ' })
  letters.words().list().map(word => word.utf8_lossy())
}

// A row may leave off its last cells, and a table may lack a column.
pub fn cell_at(row: [Text], column: Int?) -> Str {
  if column is some(at) and at < row.size { row[at] } else { "" }
}

pub fn Columns.readings(self) -> List<Int> { [@high, @low, @rain].filter_map(column => column) }

// Returns how many cells a row needs, to reach all of these columns.
pub fn Columns.width(self) -> Int {
  last_of_date = match @date {
    :whole(at) => at
    :split(year, month, day) => max(year, max(month, day))
  }

  1 + max(last_of_date, @readings().max() else 0)
}

pub fn Columns.date_in(self, row: [Text]) -> Text {
  match @date {
    :whole(at) => cell_at(row, at)
    :split(year, month, day) => [year, month, day].map(at => cell_at(row, at).trim()).join("-")
  }
}
