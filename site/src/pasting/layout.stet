// How a table's rows are to be read, and which of them are usable. `judge` is proved for any
// layout. Working out the layout is only tested.
import ../rules/calendar { Day, year_of }
import ./cells { DateOrder, Notation, read_day }
import ./columns { Columns, station_columns }
import ./flags { Flag, flags_in }
import ./header { Row, Table }
import ./order { order_of }
import ./refusal { WrittenDate }

// The oldest daily records begin in the 1700s, so an earlier year is a slip.
const earliest_year = 1700

// A row has from `fewest_cells` to `width` cells, or else they may have shifted.
pub data Layout {
  columns: Columns,
  flags: List<Flag>,
  stations: List<Int>,
  width: Int,
  fewest_cells: Int,
  notation: Notation,
  order: DateOrder,
  today: Day,
}

pub type Usability = usable(Day) | unusable(reason: Text)

pub fn layout_of(
  found: Table,
  is_spaced: Bool,
  notation: Notation,
  today: Day,
  chosen_order: DateOrder?,
) -> Layout {
  Table { header, columns, rows, width } = found

  // If cells are set apart by spaces, any blank one shifts the rest.
  fewest_cells = if is_spaced { width } else { usual_width(rows).clamp(columns.width(), width) }

  // A row that won't be used has no say in the order of day and month.
  var dates = List<WrittenDate>()
  for row in rows {
    if row.part != :stray and row.fits(fewest_cells, width) {
      dates.push(WrittenDate { line: row.line, text: columns.date_in(row.cells).trim() })
    }
  }

  order = order_of(dates, chosen_order)
  flags = flags_in(header, columns)
  stations = station_columns(header)
  Layout { columns, flags, stations, width, fewest_cells, notation, order, today }
}

// Most of a table's rows may leave off a last column, such as its notes.
fn usual_width(rows: [Row]) -> Int {
  widths =
    rows.filter_map(row => if row.part == :stray { none } else { some(row.cells.size) }).sorted()
  widths.get(widths.size / 2) else 0
}

// This is the day that a row speaks for. It's none if the row isn't to be trusted.
pub spec fn Layout.day_of(self, row: Row) -> Day? {
  opaque

  size = row.cells.size
  if row.part == :stray or size > @width or size < @fewest_cells { return none }
  day = try read_day(@columns.date_in(row.cells), @order)
  if day <= @today and year_of(day) >= 1700 { day } else { none }
}

pub fn Layout.judge(self, row: Row) -> Usability {
  claim if result is :usable(own) { @day_of(row) == own } else { @day_of(row) is none }

  if row.part == :stray {
    return :unusable("It’s in another table, whose columns may differ.")
  }

  if not row.fits(@fewest_cells, @width) {
    return :unusable("It should have {@width} cells, but has {row.cells.size}.")
  }

  day = read_day(@columns.date_in(row.cells), @order) else return :unusable("It has no valid date.")
  if day > @today { return :unusable("Its date is in the future.") }
  if year_of(day) < earliest_year { return :unusable("Its date is before {earliest_year}.") }
  :usable(day)
}
