// How tests write a table, and read one without the page.
import random
import time { Date }
import ../rules/calendar { Span, date_of }
import ../rules/examples { day }
import ./cells { DateOrder, Notation }
import ./pasted { Pasted }
import ./sheet { Sheet, read_sheet }

// A later date is in the future, and so isn't read.
const today = day("2027-01-08")

pub fn sheet_from(
  text: Str,
  notation: Notation = :metric,
  chosen_order: DateOrder? = none,
) -> Sheet {
  read_sheet(text, notation, today, chosen_order: chosen_order)
}

// Returns the station that's kept once this table is pasted.
pub fn station_from(text: Str, notation: Notation = :metric) -> Pasted {
  Pasted("Ames", notation, sheet_from(text, notation: notation))
}

// Writes the header, unless it's empty, and then a line for each day. The last has no line end.
pub fn daily_table(header: Str, record: Span, line: fn(Date) -> Text) -> Text {
  lines = List.filled_by(record.days(), at => line(date_of(record.first + at))).join("\n")
  if header.is_empty() { lines } else { "{header}\n{lines}" }
}

pub fn pick(edit rng: random.Rng, choices: [Text]) -> Text { choices[rng.below(choices.size)] }
