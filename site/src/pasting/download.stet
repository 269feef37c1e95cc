// Writes a station as a table that can be pasted back.
import csv
import unicode
import ../rules/calendar { date_of }
import ../rules/station { Weather }
import ../rules/units { Quantity, Units }
import ./pasted { Pasted }

// Without it, a spreadsheet may garble the "°".
const byte_order_mark = "\u{feff}"

pub fn as_csv(kept: Pasted) -> Text {
  units = kept.notation.units
  var text = byte_order_mark + opening_cells(kept.labels.map(label => one_line(label.column)))
  text.add("Date,High ({units.degrees}),Low ({units.degrees}),Rain ({units.depth})\n")
  stations = opening_cells(kept.labels.map(label => one_line(label.station)))
  for at, weather in kept.days {
    Weather { high, low, rain } = weather
    temperatures = "{cell(high, :temperature, units)},{cell(low, :temperature, units)}"
    text.add("{stations}{date_of(kept.first + at)},{temperatures},{cell(rain, :rain, units)}\n")
  }

  text
}

// Only names go through the writer, since it would quote each cell of a row that has a frost.
fn opening_cells(names: [Text]) -> Text {
  if names.is_empty() { return "" }
  var writer = csv.Writer.for_people(',', line_ending: :lf)
  writer.write_row(names)
  "{writer.take_text().trim()},"
}

// A line break in every row could make the table unreadable.
fn one_line(name: Str) -> Text { unicode.trim(name).replace("\r", " ").replace("\n", " ") }

// A spreadsheet takes a number with a true minus sign for a word.
fn cell(reading: Int?, quantity: Quantity, units: Units) -> Text {
  units.number(quantity, reading else return "").replace("−", "-")
}
