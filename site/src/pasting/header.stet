// Finds a table's header among the pasted lines, and which lines belong to other tables. It's only
// tested.
import ./cells { Notation, looks_like_date, read_cell }
import ./columns {
  Columns, cell_at, date_columns, from_header, is_header, is_station_column, station_column_key,
  without_header,
}
import ./lines { Line }
import ./refusal { Refusal }
import ./unit_names { Setting, names_other_units }

// The header has to be among so many lines that aren't blank.
const lines_searched_for_header = 60

// A table's head runs from a header to the first dated row, where its body begins. A stray row
// belongs to another table, so nobody knows what its columns hold.
pub type Part = head | body | stray

pub data Row { line: Int, cells: List<Text>, part: Part }

// `header` is empty if the table has none, and isn't among the rows. A full row has `width` cells.
pub data Table { header: List<Text>, columns: Columns, width: Int, rows: List<Row> }

pub fn find_table(take lines: List<Line>) -> Table fails Refusal {
  opening = lines[..min(lines.size, lines_searched_for_header)]
  position = opening.find_where(line => from_header(line.cells) is not none)
  if position is none and not needs_no_header(lines) { fail Refusal.unknown_columns }
  header: List<Text> = if position is some(at) { lines.remove(at).cells } else { [] }
  columns = from_header(header) else without_header
  width = if header.is_empty() { without_header.width() } else { header.size }
  rows = rows_of(lines, position else 0, header, columns)
  Table { header, columns, width, rows }
}

// It opens with a date, and at least half of its lines have a cell for each of the three readings.
fn needs_no_header(lines: [Line]) -> Bool {
  opening = lines.first() else return false
  width = without_header.width()
  looks_like_date(cell_at(opening.cells, 0))
    and 2 * lines.count(line => line.cells.size == width) >= lines.size
}

// A title or a note above the header is dropped. A dated line up there stays, to be reported.
fn rows_of(
  take lines: List<Line>,
  above_header: Int,
  header: [Text],
  columns: Columns,
) -> List<Row> {
  var rows = List<Row>(), part = Part.head
  for at, line in take lines {
    Line { number, cells } = take line
    if at >= above_header {
      part = part_after(part, cells, header, columns)
      rows.push(Row { line: number, cells, part })
    } else if looks_like_date(cell_at(cells, 0)) {
      rows.push(Row { line: number, cells, part: :stray })
    }
  }

  rows
}

// Another table runs from a different heading to the next copy of the header.
fn part_after(previous: Part, cells: [Text], header: [Text], columns: Columns) -> Part {
  if is_dated(cells, columns) {
    return if previous == :head { :body } else { previous }
  }

  if is_header(cells) {
    return if repeats_header(cells, header, columns) { :head } else { :stray }
  }

  // Just below a header, a heading would only have given the units.
  if previous == :body and is_heading(cells, columns) { :stray } else { previous }
}

// If the table has no header, any that names the same columns will do.
fn repeats_header(cells: [Text], header: [Text], columns: Columns) -> Bool {
  from_header(cells) == columns
    and (header.is_empty() or comparable_names(cells) == comparable_names(header))
}

// This leaves out what two files may write differently, such as the second's byte-order mark.
fn comparable_names(header: [Text]) -> List<Text> {
  header.map(name => {
    if is_station_column(name) { return station_column_key(name) }
    name.replace("\u{feff}", "").trim().lower_ascii()
  })
}

fn is_dated(cells: [Text], columns: Columns) -> Bool {
  date = columns.date_in(cells)
  has_digit_at_each_end(date) or looks_like_date(date)
}

// This spares most rows from having their dates parsed once more.
fn has_digit_at_each_end(cell: Str) -> Bool {
  not cell.is_empty() and cell[0].is_digit() and cell[cell.size - 1].is_digit()
}

// A heading is wide enough for its rows to be misread, and either names a date or has words and no
// figures.
fn is_heading(cells: [Text], columns: Columns) -> Bool {
  if cells.size < columns.width() { return false }
  if date_columns(cells) is not none { return true }

  // A T is neither a figure nor a word, since it may be a name or a trace of rain.
  kinds = cells.map(cell => read_cell(cell, :temperature, :metric))
  is_word = cells.map(cell => read_cell(cell, :rain, :metric) == :unreadable)
  kinds.all(kind => kind is :unreadable | :blank)
    and (is_word.count(it => it) >= 2 or columns.readings().any(at => is_word[at]))
    and not cells.any(cell => looks_like_date(cell))
}

// Whether the header, or one of the table's undated rows, shows that it isn't in this notation.
pub fn Table.has_other_units(self, notation: Notation) -> Bool {
  @line_has_other_units(@header, :heading, notation) or @rows.any(row => match row.part {
    :head => @line_has_other_units(row.cells, :heading, notation)
    :body => @line_has_other_units(row.cells, :note, notation)
    :stray => false
  })
}

fn Table.line_has_other_units(self, cells: [Text], setting: Setting, notation: Notation) -> Bool {
  not is_dated(cells, @columns)
    and @columns.readings().any(at => names_other_units(cell_at(cells, at), setting, notation))
}

pub fn Row.fits(self, fewest_cells: Int, width: Int) -> Bool {
  fewest_cells <= @cells.size <= width
}
