// Why a table can't be read at all.

pub data WrittenDate { line: Int, text: Text }

pub type Refusal =
  | unknown_columns
  | unclear_dates
  | mixed_dates(day_first: WrittenDate, month_first: WrittenDate)
  | no_readings
  | other_units
  | broken_quotes
  | two_stations(column: Text, first: Text, second: Text)

pub fn Refusal.message(self) -> Text {
  match self {
    :unknown_columns =>
      "The columns aren’t clear. Put a line such as “date, high, low, rain” at the top."
    :unclear_dates => "These dates could be day-first or month-first. Write them as 2026-07-04."
    :mixed_dates(day_first, month_first) => "The orders of day and month are mixed. Line {month_first.line}’s {month_first.text} is month-first, and line {day_first.line}’s {day_first.text} is day-first. Write them all one way."
    :no_readings =>
      "No line has a reading, a past date such as 2026-07-04, and a cell for each column."
    :other_units => "A column names other units than these. Change “Written in”, or convert the table if it mixes them."
    :broken_quotes => "This isn’t a table that can be read. Look for a quotation mark that isn’t closed on its line."
    :two_stations(column, first, second) => "This table has more than one station, starting with “{first}” and “{second}”. Keep one station’s lines, or remove the “{column}” column if it’s one station that moved."
  }
}
