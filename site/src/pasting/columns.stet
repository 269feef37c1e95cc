// Works out which of a table's columns hold what, from the names that weather services give them.
// It's only tested.
import unicode
import ./names {
  has_any, has_only, high_words, low_words, may_be_daily, plain_words, precipitation_words,
  rain_words, temperature_words,
}
import ./unit_names { degree_words, depth_words }

pub type DateColumns = whole(Int) | split(year: Int, month: Int, day: Int)

pub data Columns { date: DateColumns, high: Int?, low: Int?, rain: Int? }

pub const without_header = Columns { date: :whole(0), high: 1, low: 2, rain: 3 }

// All sorts of things have a "max", or are about rain without being the day's total. So a reading's
// name can have only these other words.
const temperature_extras = "{temperature_words} {degree_words} {plain_words}"
const rain_extras = "{rain_words} {depth_words} {plain_words}"

const station_names: List<Text> = ["station", "station id", "station name", "staid", "climate id"]

// It's none unless the row names a date and at least one kind of reading.
pub fn from_header(row: [Text]) -> Columns? {
  columns = Columns {
    date: try date_columns(row),
    high: reading_column(row, high_words, temperature_extras),
    low: reading_column(row, low_words, temperature_extras),
    // If a table has both, its precipitation includes melted snow and its rain doesn't.
    rain: reading_column(row, precipitation_words, rain_extras)
      else reading_column(row, "rain rainfall", rain_extras),
  }

  if columns.high is none and columns.low is none and columns.rain is none { return none }
  columns
}

// A table of weekly totals has a header too, though none of its columns can be used.
pub fn is_header(row: [Text]) -> Bool {
  date_columns(row) is not none and row.any(name => {
    is_called(name, high_words, temperature_extras)
      or is_called(name, low_words, temperature_extras)
      or is_called(name, "{precipitation_words} rain rainfall", rain_extras)
  })
}

pub fn date_columns(row: [Text]) -> DateColumns? {
  if column_called(row, "year") is some(year)
      and column_called(row, "month") is some(month)
      and column_called(row, "day") is some(day) {
    return :split(year, month, day)
  }

  dated = row.find_where(name => has_any(name, "date datum datetime"))
  :whole(dated else column_called(row, "day") else try column_called(row, "time"))
}

// Returns each column that says which station a row is from.
pub fn station_columns(header: [Text]) -> List<Int> {
  var found = List<Int>()
  for at, name in header {
    if is_station_column(name) { found.push(at) }
  }

  found
}

pub fn is_station_column(name: Str) -> Bool {
  key = station_column_key(name)
  station_names.has(key) or key.ends_with("station number")
}

// Two station columns have the same name if they have the same key.
pub fn station_column_key(name: Str) -> Text { unicode.name_key(name.replace("_", " ")) }

fn column_called(row: [Text], wanted: Str) -> Int? {
  row.find_where(name => name.trim().equals_no_case_ascii(wanted))
}

fn reading_column(row: [Text], words: Str, other_words: Str) -> Int? {
  row.find_where(name => is_called(name, words, other_words) and may_be_daily(name))
}

fn is_called(name: Str, words: Str, other_words: Str) -> Bool {
  has_any(name, words) and has_only(name, "{words} {other_words}")
}

// A row may leave off its last cells, and a table may lack a column.
pub fn cell_at(row: [Text], column: Int?) -> Str {
  if column is some(at) and at < row.size { row[at] } else { "" }
}

pub fn Columns.readings(self) -> List<Int> { [@high, @low, @rain].filter_map(column => column) }

// Returns how many cells a row needs, to reach all of these columns.
pub fn Columns.width(self) -> Int {
  last_of_date = match @date {
    :whole(at) => at
    :split(year, month, day) => max(year, max(month, day))
  }

  1 + max(last_of_date, @readings().max() else 0)
}

pub fn Columns.date_in(self, row: [Text]) -> Text {
  match @date {
    :whole(at) => cell_at(row, at)
    :split(year, month, day) => [year, month, day].map(at => cell_at(row, at).trim()).join("-")
  }
}
