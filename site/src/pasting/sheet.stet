// Turns pasted text into a station's days. Nothing is filled in or repaired: whatever is doubtful
// becomes a missing reading, and is reported.
import unicode
import ../rules/calendar { Day, year_of }
import ../rules/station { Temperature, Weather }
import ../rules/units { Quantity }
import ./cells { DateOrder, Notation, date_order, needs_order, read_cell, read_day }
import ./columns { Columns, cell_at, station_columns }
import ./flags { Flag, flags_in, objection }
import ./header { Row, Table, find_table }
import ./labels { Label }
import ./lines { csv_lines, is_split_by_spaces, spaced_lines }
import ./refusal { Refusal, WrittenDate }

// The oldest daily records begin in the 1700s, so an earlier year is a slip.
const earliest_year = 1700

pub data Problem { line: Int, message: Text }

// `header` is empty if the table has none.
pub data Sheet {
  first: Day,
  days: List<Weather>,
  header: List<Text>,
  columns: Columns,
  labels: List<Label>,
  problems: List<Problem>,
}

// A row has from `fewest_cells` to `width` cells, or else they may have shifted.
type Layout {
  columns: Columns,
  flags: List<Flag>,
  stations: List<Int>,
  width: Int,
  fewest_cells: Int,
  notation: Notation,
  order: DateOrder,
  today: Day,
}

type Usability = usable(Day) | unusable(reason: Text)

// These are the first rows of the first two stations in a column.
type Change { column: Int, from: Row, to: Row }

type Reader { layout: Layout, days: Map<Day, Weather> = Map(), problems: List<Problem> = [] }

// `chosen_order` is used only if the dates could be in either order.
pub fn read_sheet(
  text: Str,
  notation: Notation,
  today: Day,
  chosen_order: DateOrder? = none,
) -> Sheet fails Refusal {
  is_spaced = is_split_by_spaces(text)
  found = find_table(if is_spaced { spaced_lines(text) } else { csv_lines(text) })
  if found.has_other_units(notation) { fail Refusal.other_units }
  Table { header, columns, rows, width } = found

  // If cells are set apart by spaces, any blank one shifts the rest.
  fewest_cells = if is_spaced { width } else { usual_width(rows).clamp(columns.width(), width) }

  // A row that won't be used has no say in the order of day and month.
  var dates = List<WrittenDate>()
  for row in rows {
    if row.part != :stray and row.fits(fewest_cells, width) {
      dates.push(WrittenDate { line: row.line, text: columns.date_in(row.cells).trim() })
    }
  }

  order = order_of(dates, chosen_order)
  flags = flags_in(header, columns)
  stations = station_columns(header)
  layout = Layout { columns, flags, stations, width, fewest_cells, notation, order, today }
  if two_stations(rows, layout, header) is some(refusal) { fail refusal }
  sheet_of(rows, layout, header) else fail Refusal.no_readings
}

// This is the day that a row speaks for. It's none if the row isn't to be trusted.
spec fn Layout.day_of(self, row: Row) -> Day? {
  opaque

  size = row.cells.size
  if row.part == :stray or size > @width or size < @fewest_cells { return none }
  day = try read_day(@columns.date_in(row.cells), @order)
  if day <= @today and year_of(day) >= 1700 { day } else { none }
}

spec fn Layout.reading_of(self, row: Row, column: Int?, quantity: Quantity) -> Int? {
  if objection(@flags, row.cells, column) is not none { return none }
  cell = read_cell(cell_at(row.cells, column).trim(), quantity, @notation)
  if cell is :reading(reading) { reading } else { none }
}

// Whether this is just what the row says. A low above its high discredits both.
spec fn Layout.says(self, row: Row, weather: Weather) -> Bool {
  high = @reading_of(row, @columns.high, :temperature)
  low = @reading_of(row, @columns.low, :temperature)
  weather.rain == @reading_of(row, @columns.rain, :rain)
    and if high is some(top) and low is some(bottom) and bottom > top {
      weather.high is none and weather.low is none
    } else {
      weather.high == high and weather.low == low
    }
}

// A day has the weather that all of its rows give. With no rows, or two that differ, it has none.
spec fn Layout.settles(self, rows: [Row], day: Day, weather: Weather) -> Bool {
  (weather == Weather {} or @agree(rows, day, weather)) and every other: Weather {
    if @agree(rows, day, other) { other == weather }
  }
}

spec fn Layout.agree(self, rows: [Row], day: Day, weather: Weather) -> Bool {
  (any row in rows { @day_of(row) == day }) and every row in rows {
    if @day_of(row) == day { @says(row, weather) }
  }
}

// No station column tells any two of the usable rows apart.
spec fn Layout.has_one_station(self, rows: [Row]) -> Bool {
  every column in @stations {
    every one in rows {
      every other in rows {
        if @day_of(one) is not none and @day_of(other) is not none {
          one.station(column) == ""
            or other.station(column) == ""
            or one.station(column) == other.station(column)
        }
      }
    }
  }
}

// Whatever a station column says in a usable row is among the labels.
spec fn Layout.is_labeled(self, rows: [Row], header: [Text], found: [Label]) -> Bool {
  every column in @stations {
    every row in rows {
      if @day_of(row) is not none and row.station(column) != "" {
        any label in found {
          label.column == cell_at(header, column)
            and unicode.name_key(label.station) == row.station(column)
        }
      }
    }
  }
}

pub spec fn Sheet.on(self, day: Day) -> Weather { @days.get(day - @first) else Weather {} }

fn sheet_of(rows: [Row], layout: Layout, header: [Text]) -> Sheet? {
  proved require layout.has_one_station(rows)
  claim every day: Day {
    layout.settles(rows, day, if result is some(sheet) { sheet.on(day) } else { Weather {} })
  }

  claim if result is some(sheet) { layout.is_labeled(rows, header, sheet.labels) }

  var reader = Reader { layout }
  for at, row in rows {
    invariant every day: Day {
      reader.days.has(day) == any seen in rows[..at] { layout.day_of(seen) == day }
    }

    invariant every day, weather in reader.days {
      every seen in rows[..at] {
        if layout.day_of(seen) == day { weather == Weather {} or layout.says(seen, weather) }
      }
    }

    invariant every day, weather in reader.days {
      every other: Weather {
        if layout.agree(rows[..at], day, other) { other == weather }
      }
    }

    reader.add(row)
  }

  (first, days) = try in_order(reader.days)
  labels = labels_of(rows, layout, header)
  Sheet { first, days, header, columns: layout.columns, labels, problems: reader.problems }
}

fn labels_of(rows: [Row], layout: Layout, header: [Text]) -> List<Label> {
  claim if layout.has_one_station(rows) { layout.is_labeled(rows, header, result) }

  layout.stations.filter_map(column => {
    row = try first_naming(rows, layout, column)
    Label { column: cell_at(header, column), station: cell_at(row.cells, column) }
  })
}

fn first_naming(rows: [Row], layout: Layout, column: Int) -> Row? {
  rows.first_where(row => row.station(column) != "" and layout.judge(row) is :usable(_))
}

fn order_of(dates: [WrittenDate], chosen: DateOrder?) -> DateOrder {
  if date_order(dates.map(date => copy date.text)) is some(order) { return order }
  refusal = why_no_order(dates)
  if refusal == :unclear_dates and chosen is some(order) { order } else { fail refusal }
}

fn why_no_order(dates: [WrittenDate]) -> Refusal {
  day_first =
    dates.first_where(date => needs_order(date.text, :day_first)) else return :unclear_dates
  month_first =
    dates.first_where(date => needs_order(date.text, :month_first)) else return :unclear_dates
  :mixed_dates(day_first, month_first)
}

// Of several station columns, it goes by the one that changes first.
fn two_stations(rows: [Row], layout: Layout, header: [Text]) -> Refusal? {
  claim (result is none) == layout.has_one_station(rows)

  changes = layout.stations.filter_map(column => first_change(rows, layout, column))
  Change { column, from, to } = try changes.min_by(change => change.to.line)
  :two_stations(
    unicode.trim(cell_at(header, column)),
    unicode.trim(cell_at(from.cells, column)),
    unicode.trim(cell_at(to.cells, column)),
  )
}

fn first_change(rows: [Row], layout: Layout, column: Int) -> Change? {
  from = try first_naming(rows, layout, column)
  known = ["", from.station(column)]
  to = try rows.first_where(
    row => not known.has(row.station(column)) and layout.judge(row) is :usable(_)
  )
  Change { column, from, to }
}

// Most of a table's rows may leave off a last column, such as its notes.
fn usual_width(rows: [Row]) -> Int {
  widths =
    rows.filter_map(row => if row.part == :stray { none } else { some(row.cells.size) }).sorted()
  widths.get(widths.size / 2) else 0
}

fn Layout.judge(self, row: Row) -> Usability {
  claim if result is :usable(own) { @day_of(row) == own } else { @day_of(row) is none }

  if row.part == :stray {
    return :unusable("It’s in another table, whose columns may differ.")
  }

  if not row.fits(@fewest_cells, @width) {
    return :unusable("It should have {@width} cells, but has {row.cells.size}.")
  }

  day = read_day(@columns.date_in(row.cells), @order) else return :unusable("It has no valid date.")
  if day > @today { return :unusable("Its date is in the future.") }
  if year_of(day) < earliest_year { return :unusable("Its date is before {earliest_year}.") }
  :usable(day)
}

fn Reader.report(edit self, row: Row, message: Str) {
  @problems.push(Problem { line: row.line, message })
}

fn Reader.add(edit self, row: Row) {
  claim @layout == old @layout
  claim every other: Day {
    if @layout.day_of(row) != other { @days.get(other) == (old @days).get(other) }
  }

  claim if @layout.day_of(row) is some(own) {
    @days.get(own) is some(kept)
      and (kept == Weather {}
        or (@layout.says(row, kept) and ((old @days).get(own) else kept) == kept))
      and every said: Weather {
        if @layout.says(row, said) and ((old @days).get(own) else said) == said { kept == said }
      }
  }

  day = match @layout.judge(row) {
    :usable(own) => own
    :unusable(reason) => return @report(row, reason)
  }

  weather = @weather_in(row)
  if @days.get(day) is some(earlier) and earlier != weather {
    @report(row, "It disagrees with another line for the same date, so neither is used.")
    @days[day] = Weather {}
  } else {
    @days[day] = weather
  }
}

fn Reader.weather_in(edit self, row: Row) -> Weather {
  claim @layout.says(row, result) and @layout == old @layout and identical(@days, old @days)

  high = @reading_in(row, @layout.columns.high, :temperature)
  low = @reading_in(row, @layout.columns.low, :temperature)
  rain = @reading_in(row, @layout.columns.rain, :rain)
  if high is some(top) and low is some(bottom) and top < bottom {
    @report(row, "Its low is above its high.")
    return Weather { rain }
  }

  Weather { high, low, rain }
}

fn Reader.reading_in(edit self, row: Row, column: Int?, quantity: Quantity) -> Int? {
  cell = cell_at(row.cells, column).trim()
  match read_cell(cell, quantity, @layout.notation) {
    :reading(_) if objection(@layout.flags, row.cells, column) is some(ending) =>
      @report(row, "{cell.first_bytes(20)} {ending}")
    :reading(reading) => return reading
    :blank => {}
    :unreadable => @report(row, "“{cell.first_bytes(20)}” isn’t a number.")
    :impossible => @report(row, "{cell.first_bytes(20)} isn’t possible in these units.")
    :likely_mark => @report(row, "{cell.first_bytes(20)} is probably a mark for a missing reading.")
  }

  none
}

// Returns every day from the first that has a reading to the last, with the gaps left empty.
fn in_order(days: Map<Day, Weather>) -> (Day, List<Weather>)? {
  claim every day: Day {
    placed = if result is some((start, list)) {
      list.get(day - start) else Weather {}
    } else {
      Weather {}
    }

    placed == (days.get(day) else Weather {})
  }

  measured = days.keys().filter(day => days[day] != Weather {})
  (first, last) = (try measured.min(), try measured.max())
  (first, List.filled_by(last - first + 1, offset => days.get(first + offset) else Weather {}))
}
