// Splits pasted text into lines of cells, and drops the blank ones. It's only tested.
import csv
import ./refusal { Refusal }

// `number` counts from 1, as a person would.
pub data Line { number: Int, cells: List<Text> }

// It goes by most of the lines, since a title may have a comma.
pub fn is_split_by_spaces(text: Str) -> Bool {
  lines = text.lines().filter(line => not line.is_blank())
  2 * lines.count(line => line.bytes.any(byte => byte is ',' | ';' | '\t' | '|')) < lines.size
}

pub fn spaced_lines(text: Str) -> List<Line> {
  var lines = List<Line>()
  for index, line in text.lines() {
    cells = line.bytes.words().list().map(word => word.utf8_lossy())
    if not cells.is_empty() { lines.push(Line { number: index + 1, cells }) }
  }

  lines
}

pub fn csv_lines(text: Str) -> List<Line> {
  // A second file's byte-order mark would hide the quotation mark that opens its first cell.
  unmarked = text.replace("\n\u{feff}\"", "\n\"")
  separator = csv.guess_separator(unmarked)
  repaired =
    csv.repair(unmarked, separator, csv.Leniency { quotes: :allow_bare, trim_around_quotes: true })
  var reader = csv.reader(repaired, separator), lines = List<Line>()
  while (reader.next() catch _ { fail Refusal.broken_quotes }) {
    if has_swallowed_row(reader.row, separator) { fail Refusal.broken_quotes }
    if reader.row.any(cell => not cell.is_blank()) {
      lines.push(Line { number: reader.line, cells: reader.row })
    }
  }

  lines
}

// A quoted note may have a line break, but not a whole row's separators as well.
fn has_swallowed_row(cells: [Text], separator: csv.Separator) -> Bool {
  cells.size > 1 and cells.any(cell => {
    cell.has('\n') and cell.bytes.count(byte => byte == separator) >= cells.size - 1
  })
}
