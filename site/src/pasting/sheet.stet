// Turns pasted text into a station's days. Nothing is filled in or repaired: whatever is doubtful
// becomes a missing reading, and is reported.
import csv
import unicode
import ../rules/calendar { Day, year_of }
import ../rules/station { Temperature, Weather }
import ../rules/units { Quantity }
import ./cells {
  DateOrder, Notation, date_order, looks_like_date, needs_order, read_cell, read_day,
}
import ./columns {
  Columns, cell_at, date_columns, from_header, is_header, is_station_column, station_column_key,
  station_columns, without_header,
}
import ./flags { Flag, flags_in, objection }
import ./labels { Label }
import ./unit_names { Setting, names_other_units }

// The oldest daily records begin in the 1700s, so an earlier year is a slip.
const earliest_year = 1700
const most_lines_before_header = 60

pub data WrittenDate { line: Int, text: Text }

pub type Refusal =
  | unknown_columns
  | unclear_dates
  | mixed_dates(day_first: WrittenDate, month_first: WrittenDate)
  | no_readings
  | other_units
  | broken_quotes
  | two_stations(column: Text, first: Text, second: Text)

pub fn Refusal.message(self) -> Text {
  match self {
    :unknown_columns =>
      "The columns aren’t clear. Put a line such as “date, high, low, rain” at the top."
    :unclear_dates => "These dates could be day-first or month-first. Write them as 2026-07-04."
    :mixed_dates(day_first, month_first) => "The orders of day and month are mixed. Line {month_first.line}’s {month_first.text} is month-first, and line {day_first.line}’s {day_first.text} is day-first. Write them all one way."
    :no_readings =>
      "No line has a reading, a past date such as 2026-07-04, and a cell for each column."
    :other_units => "A column names other units than these. Change “Written in”, or convert the table if it mixes them."
    :broken_quotes => "This isn’t a table that can be read. Look for a quotation mark that isn’t closed on its line."
    :two_stations(column, first, second) => "This table has more than one station, starting with “{first}” and “{second}”. Keep one station’s lines, or remove the “{column}” column if it’s one station that moved."
  }
}

pub data Problem { line: Int, message: Text }

// `header` is empty if the table has none.
pub data Sheet {
  first: Day,
  days: List<Weather>,
  header: List<Text>,
  columns: Columns,
  labels: List<Label>,
  problems: List<Problem>,
}

// A stray row belongs to another table, so nobody knows what its columns hold. A row is in a
// table's head if it's a header, or below one with no dated row in between.
type Row { line: Int, cells: List<Text>, is_stray: Bool = false, is_in_head: Bool = false }

// A row has from `fewest_cells` to `width` cells, or else they may have shifted.
type Layout {
  columns: Columns,
  flags: List<Flag>,
  stations: List<Int>,
  width: Int,
  fewest_cells: Int,
  notation: Notation,
  order: DateOrder,
  today: Day,
}

type Usability = usable(Day) | unusable(reason: Text)

// These are the first rows of the first two stations in a column.
type Change { column: Int, from: Row, to: Row }

type Reader { layout: Layout, days: Map<Day, Weather> = Map(), problems: List<Problem> = [] }

// `chosen_order` is used only if the dates could be in either order.
pub fn read_sheet(
  text: Str,
  notation: Notation,
  today: Day,
  chosen_order: DateOrder? = none,
) -> Sheet fails Refusal {
  is_spaced = is_split_by_spaces(text)
  var rows = if is_spaced { spaced_rows(text) } else { csv_rows(text) }
  header = take_header(edit rows)
  width = if header.is_empty() { 4 } else { header.size }
  if header.is_empty() and not needs_no_header(rows) { fail Refusal.unknown_columns }
  columns = from_header(header) else without_header
  mark_strays(edit rows, header, columns)
  if has_other_units(header, :heading, columns, notation) or rows.any(row => {
    setting: Setting = if row.is_in_head { :heading } else { :note }
    not row.is_stray and has_other_units(row.cells, setting, columns, notation)
  }) {
    fail Refusal.other_units
  }

  // If cells are set apart by spaces, any blank one shifts the rest.
  fewest_cells = if is_spaced { width } else { usual_width(rows).clamp(columns.width(), width) }

  // A row that won't be used has no say in the order of day and month.
  var dates = List<WrittenDate>()
  for row in rows {
    if not row.is_stray and row.fits(fewest_cells, width) {
      dates.push(WrittenDate { line: row.line, text: columns.date_in(row.cells).trim() })
    }
  }

  order = order_of(dates, chosen_order)
  flags = flags_in(header, columns)
  stations = station_columns(header)
  layout = Layout { columns, flags, stations, width, fewest_cells, notation, order, today }
  if two_stations(rows, layout, header) is some(refusal) { fail refusal }
  sheet_of(rows, layout, header) else fail Refusal.no_readings
}

// This is the day that a row speaks for. It's none if the row isn't to be trusted.
spec fn Layout.day_of(self, row: Row) -> Day? {
  opaque

  size = row.cells.size
  if row.is_stray or size > @width or size < @fewest_cells { return none }
  day = try read_day(@columns.date_in(row.cells), @order)
  if day <= @today and year_of(day) >= 1700 { day } else { none }
}

spec fn Layout.reading_of(self, row: Row, column: Int?, quantity: Quantity) -> Int? {
  if objection(@flags, row.cells, column) is not none { return none }
  cell = read_cell(cell_at(row.cells, column).trim(), quantity, @notation)
  if cell is :reading(reading) { reading } else { none }
}

// Whether this is just what the row says. A low above its high discredits both.
spec fn Layout.says(self, row: Row, weather: Weather) -> Bool {
  high = @reading_of(row, @columns.high, :temperature)
  low = @reading_of(row, @columns.low, :temperature)
  weather.rain == @reading_of(row, @columns.rain, :rain)
    and if high is some(top) and low is some(bottom) and bottom > top {
      weather.high is none and weather.low is none
    } else {
      weather.high == high and weather.low == low
    }
}

// A day has the weather that all of its rows give. With no rows, or two that differ, it has none.
spec fn Layout.settles(self, rows: [Row], day: Day, weather: Weather) -> Bool {
  (weather == Weather {} or @agree(rows, day, weather)) and every other: Weather {
    if @agree(rows, day, other) { other == weather }
  }
}

spec fn Layout.agree(self, rows: [Row], day: Day, weather: Weather) -> Bool {
  (any row in rows { @day_of(row) == day }) and every row in rows {
    if @day_of(row) == day { @says(row, weather) }
  }
}

// No station column tells any two of the usable rows apart.
spec fn Layout.has_one_station(self, rows: [Row]) -> Bool {
  every column in @stations {
    every one in rows {
      every other in rows {
        if @day_of(one) is not none and @day_of(other) is not none {
          one.station(column) == ""
            or other.station(column) == ""
            or one.station(column) == other.station(column)
        }
      }
    }
  }
}

// Whatever a station column says in a usable row is among the labels.
spec fn Layout.is_labeled(self, rows: [Row], header: [Text], found: [Label]) -> Bool {
  every column in @stations {
    every row in rows {
      if @day_of(row) is not none and row.station(column) != "" {
        any label in found {
          label.column == cell_at(header, column)
            and unicode.name_key(label.station) == row.station(column)
        }
      }
    }
  }
}

pub spec fn Sheet.on(self, day: Day) -> Weather { @days.get(day - @first) else Weather {} }

fn sheet_of(rows: [Row], layout: Layout, header: [Text]) -> Sheet? {
  proved require layout.has_one_station(rows)
  claim every day: Day {
    layout.settles(rows, day, if result is some(sheet) { sheet.on(day) } else { Weather {} })
  }

  claim if result is some(sheet) { layout.is_labeled(rows, header, sheet.labels) }

  var reader = Reader { layout }
  for at, row in rows {
    invariant every day: Day {
      reader.days.has(day) == any seen in rows[..at] { layout.day_of(seen) == day }
    }

    invariant every day, weather in reader.days {
      every seen in rows[..at] {
        if layout.day_of(seen) == day { weather == Weather {} or layout.says(seen, weather) }
      }
    }

    invariant every day, weather in reader.days {
      every other: Weather {
        if layout.agree(rows[..at], day, other) { other == weather }
      }
    }

    reader.add(row)
  }

  (first, days) = try in_order(reader.days)
  labels = labels_of(rows, layout, header)
  Sheet { first, days, header, columns: layout.columns, labels, problems: reader.problems }
}

fn labels_of(rows: [Row], layout: Layout, header: [Text]) -> List<Label> {
  claim if layout.has_one_station(rows) { layout.is_labeled(rows, header, result) }

  layout.stations.filter_map(column => {
    row = try first_naming(rows, layout, column)
    Label { column: cell_at(header, column), station: cell_at(row.cells, column) }
  })
}

fn first_naming(rows: [Row], layout: Layout, column: Int) -> Row? {
  rows.first_where(row => row.station(column) != "" and layout.judge(row) is :usable(_))
}

fn order_of(dates: [WrittenDate], chosen: DateOrder?) -> DateOrder {
  if date_order(dates.map(date => copy date.text)) is some(order) { return order }
  refusal = why_no_order(dates)
  if refusal == :unclear_dates and chosen is some(order) { order } else { fail refusal }
}

fn why_no_order(dates: [WrittenDate]) -> Refusal {
  day_first =
    dates.first_where(date => needs_order(date.text, :day_first)) else return :unclear_dates
  month_first =
    dates.first_where(date => needs_order(date.text, :month_first)) else return :unclear_dates
  :mixed_dates(day_first, month_first)
}

// Of several station columns, it goes by the one that changes first.
fn two_stations(rows: [Row], layout: Layout, header: [Text]) -> Refusal? {
  claim (result is none) == layout.has_one_station(rows)

  changes = layout.stations.filter_map(column => first_change(rows, layout, column))
  Change { column, from, to } = try changes.min_by(change => change.to.line)
  :two_stations(
    unicode.trim(cell_at(header, column)),
    unicode.trim(cell_at(from.cells, column)),
    unicode.trim(cell_at(to.cells, column)),
  )
}

fn first_change(rows: [Row], layout: Layout, column: Int) -> Change? {
  from = try first_naming(rows, layout, column)
  known = ["", from.station(column)]
  to = try rows.first_where(
    row => not known.has(row.station(column)) and layout.judge(row) is :usable(_)
  )
  Change { column, from, to }
}

// It ignores case and surrounding spaces, so it's empty for a blank cell.
fn Row.station(self, column: Int) -> Text { unicode.name_key(cell_at(@cells, column)) }

// It goes by most of the lines, since a title may have a comma.
fn is_split_by_spaces(text: Str) -> Bool {
  lines = text.lines().filter(line => not line.is_blank())
  2 * lines.count(line => line.bytes.any(byte => byte is ',' | ';' | '\t' | '|')) < lines.size
}

fn spaced_rows(text: Str) -> List<Row> {
  var rows = List<Row>()
  for index, line in text.lines() {
    cells = line.bytes.words().list().map(word => word.utf8_lossy())
    if not cells.is_empty() { rows.push(Row { line: index + 1, cells }) }
  }

  rows
}

fn csv_rows(text: Str) -> List<Row> {
  // A second file's byte-order mark would hide the quotation mark that opens its first cell.
  unmarked = text.replace("\n\u{feff}\"", "\n\"")
  separator = csv.guess_separator(unmarked)
  repaired =
    csv.repair(unmarked, separator, csv.Leniency { quotes: :allow_bare, trim_around_quotes: true })
  var reader = csv.reader(repaired, separator), rows = List<Row>()
  while (reader.next() catch _ { fail Refusal.broken_quotes }) {
    if has_swallowed_row(reader.row, separator) { fail Refusal.broken_quotes }
    if reader.row.any(cell => not cell.is_blank()) {
      rows.push(Row { line: reader.line, cells: reader.row })
    }
  }

  rows
}

// A quoted note may have a line break, but not a whole row's separators as well.
fn has_swallowed_row(cells: [Text], separator: csv.Separator) -> Bool {
  cells.size > 1 and cells.any(cell => {
    cell.has('\n') and cell.bytes.count(byte => byte == separator) >= cells.size - 1
  })
}

// Removes the header, and any title or notes above it. A dated line up there stays, to be reported.
fn take_header(edit rows: List<Row>) -> List<Text> {
  opening = rows[..min(rows.size, most_lines_before_header)]
  at = opening.find_where(row => from_header(row.cells) is not none) else return []
  header = rows.remove(at)
  for edit row in rows[..at] { row.is_stray = true }
  rows.retain(row => not row.is_stray or looks_like_date(cell_at(row.cells, 0)))
  header.cells
}

// It opens with a date, and at least half of its lines have a cell for each of the three readings.
fn needs_no_header(rows: [Row]) -> Bool {
  opening = rows.first() else return false
  looks_like_date(cell_at(opening.cells, 0))
    and 2 * rows.count(row => row.cells.size == 4) >= rows.size
}

// Marks the rows from each different heading to the next copy of the header.
fn mark_strays(edit rows: [Row], header: [Text], columns: Columns) {
  var is_stray = false, is_just_below_header = true
  for at in 0..rows.size {
    if rows[at].is_stray { continue }
    cells = rows[at].cells
    if is_dated(cells, columns) {
      is_just_below_header = false
    } else if is_header(cells) {
      is_stray =
        from_header(cells) != columns or (not header.is_empty() and names(cells) != names(header))
      is_just_below_header = true
    } else if not is_just_below_header and is_heading(cells, columns) {
      // Just below a header, it would only have given the units.
      is_stray = true
    }

    rows[at].is_stray = is_stray
    rows[at].is_in_head = is_just_below_header
  }
}

fn has_other_units(cells: [Text], setting: Setting, columns: Columns, notation: Notation) -> Bool {
  not is_dated(cells, columns)
    and columns.readings().any(at => names_other_units(cell_at(cells, at), setting, notation))
}

fn is_dated(cells: [Text], columns: Columns) -> Bool {
  date = columns.date_in(cells)
  has_digit_at_each_end(date) or looks_like_date(date)
}

// This spares most rows from having their dates parsed once more.
fn has_digit_at_each_end(cell: Str) -> Bool {
  not cell.is_empty() and cell[0].is_digit() and cell[cell.size - 1].is_digit()
}

// A second file may begin with a byte-order mark.
fn names(header: [Text]) -> List<Text> {
  header.map(name => {
    if is_station_column(name) { return station_column_key(name) }
    name.replace("\u{feff}", "").trim().lower_ascii()
  })
}

// A heading is wide enough for its rows to be misread, and either names a date or has words and no
// figures.
fn is_heading(cells: [Text], columns: Columns) -> Bool {
  if cells.size < columns.width() { return false }
  if date_columns(cells) is not none { return true }

  // A T is neither a figure nor a word, since it may be a name or a trace of rain.
  kinds = cells.map(cell => read_cell(cell, :temperature, :metric))
  is_word = cells.map(cell => read_cell(cell, :rain, :metric) == :unreadable)
  kinds.all(kind => kind is :unreadable | :blank)
    and (is_word.count(it => it) >= 2 or columns.readings().any(at => is_word[at]))
    and not cells.any(cell => looks_like_date(cell))
}

// Most of a table's rows may leave off a last column, such as its notes.
fn usual_width(rows: [Row]) -> Int {
  widths = rows.filter_map(row => if row.is_stray { none } else { some(row.cells.size) }).sorted()
  widths.get(widths.size / 2) else 0
}

fn Row.fits(self, fewest_cells: Int, width: Int) -> Bool { fewest_cells <= @cells.size <= width }

fn Layout.judge(self, row: Row) -> Usability {
  claim if result is :usable(own) { @day_of(row) == own } else { @day_of(row) is none }

  if row.is_stray {
    return :unusable("It’s in another table, whose columns may differ.")
  }

  if not row.fits(@fewest_cells, @width) {
    return :unusable("It should have {@width} cells, but has {row.cells.size}.")
  }

  day = read_day(@columns.date_in(row.cells), @order) else return :unusable("It has no valid date.")
  if day > @today { return :unusable("Its date is in the future.") }
  if year_of(day) < earliest_year { return :unusable("Its date is before {earliest_year}.") }
  :usable(day)
}

fn Reader.report(edit self, row: Row, message: Str) {
  @problems.push(Problem { line: row.line, message })
}

fn Reader.add(edit self, row: Row) {
  claim @layout == old @layout
  claim every other: Day {
    if @layout.day_of(row) != other { @days.get(other) == (old @days).get(other) }
  }

  claim if @layout.day_of(row) is some(own) {
    @days.get(own) is some(kept)
      and (kept == Weather {}
        or (@layout.says(row, kept) and ((old @days).get(own) else kept) == kept))
      and every said: Weather {
        if @layout.says(row, said) and ((old @days).get(own) else said) == said { kept == said }
      }
  }

  day = match @layout.judge(row) {
    :usable(own) => own
    :unusable(reason) => return @report(row, reason)
  }

  weather = @weather_in(row)
  if @days.get(day) is some(earlier) and earlier != weather {
    @report(row, "It disagrees with another line for the same date, so neither is used.")
    @days[day] = Weather {}
  } else {
    @days[day] = weather
  }
}

fn Reader.weather_in(edit self, row: Row) -> Weather {
  claim @layout.says(row, result) and @layout == old @layout and identical(@days, old @days)

  high = @reading_in(row, @layout.columns.high, :temperature)
  low = @reading_in(row, @layout.columns.low, :temperature)
  rain = @reading_in(row, @layout.columns.rain, :rain)
  if high is some(top) and low is some(bottom) and top < bottom {
    @report(row, "Its low is above its high.")
    return Weather { rain }
  }

  Weather { high, low, rain }
}

fn Reader.reading_in(edit self, row: Row, column: Int?, quantity: Quantity) -> Int? {
  cell = cell_at(row.cells, column).trim()
  match read_cell(cell, quantity, @layout.notation) {
    :reading(_) if objection(@layout.flags, row.cells, column) is some(ending) =>
      @report(row, "{cell.first_bytes(20)} {ending}")
    :reading(reading) => return reading
    :blank => {}
    :unreadable => @report(row, "“{cell.first_bytes(20)}” isn’t a number.")
    :impossible => @report(row, "{cell.first_bytes(20)} isn’t possible in these units.")
    :likely_mark => @report(row, "{cell.first_bytes(20)} is probably a mark for a missing reading.")
  }

  none
}

// Returns every day from the first that has a reading to the last, with the gaps left empty.
fn in_order(days: Map<Day, Weather>) -> (Day, List<Weather>)? {
  claim every day: Day {
    placed = if result is some((start, list)) {
      list.get(day - start) else Weather {}
    } else {
      Weather {}
    }

    placed == (days.get(day) else Weather {})
  }

  measured = days.keys().filter(day => days[day] != Weather {})
  (first, last) = (try measured.min(), try measured.max())
  (first, List.filled_by(last - first + 1, offset => days.get(first + offset) else Weather {}))
}
