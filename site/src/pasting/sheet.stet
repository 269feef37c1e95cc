// Turns pasted text into a station's days. Nothing is filled in or repaired: whatever is doubtful
// becomes a missing reading, and is reported.
import csv
import ../rules/calendar { Day, year_of }
import ../rules/station { Temperature, Weather }
import ../rules/units { Quantity }
import ./cells { DateOrder, Notation, date_order, read_cell, read_day }
import ./columns { Columns, cell_at, from_header, without_header }

// The oldest daily records begin in the 1700s, so an earlier year is a slip.
const earliest_year = 1700
const most_lines_before_header = 60

pub table Refusal | message: Str {
  unknown_columns | "The columns aren’t clear. Put a line such as “date, high, low, rain” at the top."
  unclear_dates   | "These dates could be day-first or month-first. Write them as 2026-07-04."
  no_readings     | "No line has a reading and a past date such as 2026-07-04."
  broken_quotes   | "This isn’t a table that can be read. Look for a quotation mark that’s never closed."
}

pub data Problem { line: Int, message: Text }

// `header` is empty if the table has none.
pub data Sheet {
  first: Day,
  days: List<Weather>,
  header: List<Text>,
  columns: Columns,
  problems: List<Problem>,
}

type Row { line: Int, cells: List<Text> }

// If cells are set apart by spaces, a blank one shifts the rest, so `needs_every_cell` is true.
type Reader {
  columns: Columns,
  width: Int,
  needs_every_cell: Bool,
  notation: Notation,
  order: DateOrder,
  today: Day,
  days: Map<Day, Weather> = Map(),
  problems: List<Problem> = [],
}

pub fn read_sheet(text: Str, notation: Notation, today: Day) -> Sheet fails Refusal {
  is_spaced = is_split_by_spaces(text)
  all_rows = if is_spaced { spaced_rows(text) } else { csv_rows(text) }
  (header, rows) = split_header(all_rows)
  width = if header.is_empty() { rows.first()?.cells.size else 0 } else { header.size }
  if header.is_empty() and width != 4 { fail Refusal.unknown_columns }
  columns = from_header(header) else without_header
  order = date_order(rows.map(row => columns.date_in(row.cells))) else fail Refusal.unclear_dates

  var reader = Reader { columns, width, needs_every_cell: is_spaced, notation, order, today }
  for row in rows { reader.add(row) }
  (first, days) = in_order(reader.days) else fail Refusal.no_readings
  Sheet { first, days, header, columns, problems: reader.problems }
}

// It goes by most of the lines, since a title may have a comma.
fn is_split_by_spaces(text: Str) -> Bool {
  lines = text.lines().filter(line => not line.is_blank())
  2 * lines.count(line => line.bytes.any(byte => byte is ',' | ';' | '\t' | '|')) < lines.size
}

fn spaced_rows(text: Str) -> List<Row> {
  var rows = List<Row>()
  for index, line in text.lines() {
    cells = line.bytes.words().list().map(word => word.utf8_lossy())
    if not cells.is_empty() { rows.push(Row { line: index + 1, cells }) }
  }

  rows
}

fn csv_rows(text: Str) -> List<Row> {
  separator = csv.guess_separator(text)
  repaired =
    csv.repair(text, separator, csv.Leniency { quotes: :allow_bare, trim_around_quotes: true })
  var reader = csv.reader(repaired, separator), rows = List<Row>()
  while (reader.next() catch _ { fail Refusal.broken_quotes }) {
    if reader.row.any(cell => not cell.is_blank()) {
      rows.push(Row { line: reader.line, cells: reader.row })
    }
  }

  rows
}

// Returns the header and the rows below it. Any lines above it are a title or notes.
fn split_header(rows: [Row]) -> (List<Text>, [Row]) {
  opening = rows[..min(rows.size, most_lines_before_header)]
  at = opening.find_where(row => from_header(row.cells) is not none) else return ([], rows)
  (rows[at].cells, rows[at + 1..])
}

fn Reader.report(edit self, row: Row, message: Str) {
  @problems.push(Problem { line: row.line, message })
}

fn Reader.add(edit self, row: Row) {
  if row.cells.size > @width or (@needs_every_cell and row.cells.size < @width) {
    return @report(row, "It should have {@width} cells, but has {row.cells.size}.")
  }

  day = read_day(@columns.date_in(row.cells), @order)
    else return @report(row, "It has no valid date.")
  if day > @today { return @report(row, "Its date is in the future.") }
  if year_of(day) < earliest_year { return @report(row, "Its date is before {earliest_year}.") }
  weather = @weather_in(row)
  if @days.get(day) is some(earlier) and earlier != weather {
    @report(row, "It disagrees with another line for the same date, so neither is used.")
    @days[day] = Weather {}
  } else {
    @days[day] = weather
  }
}

fn Reader.weather_in(edit self, row: Row) -> Weather {
  high = @reading_in(row, @columns.high, :temperature)
  low = @reading_in(row, @columns.low, :temperature)
  rain = @reading_in(row, @columns.rain, :rain)
  if high is some(top) and low is some(bottom) and top < bottom {
    @report(row, "Its low is above its high.")
    return Weather { rain }
  }

  Weather { high, low, rain }
}

fn Reader.reading_in(edit self, row: Row, column: Int?, quantity: Quantity) -> Int? {
  cell = cell_at(row.cells, column).trim()
  match read_cell(cell, quantity, @notation) {
    :reading(reading) => return reading
    :blank => {}
    :unreadable => @report(row, "“{cell.first_bytes(20)}” isn’t a number.")
    :impossible => @report(row, "{cell.first_bytes(20)} isn’t possible in these units.")
  }

  none
}

// Returns every day from the first that has a reading to the last, with the gaps left empty.
fn in_order(days: Map<Day, Weather>) -> (Day, List<Weather>)? {
  measured = days.keys().filter(day => days[day] != Weather {})
  (first, last) = (try measured.min(), try measured.max())
  (first, List.filled_by(last - first + 1, offset => days.get(first + offset) else Weather {}))
}
