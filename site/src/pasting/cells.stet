// Reads one cell of a pasted table.
import ../rules/calendar { Day, day_on }
import ../rules/units { Quantity, Units }

// How a table's numbers are written.
pub table Notation | label: Str                                   | units: Units {
  metric           | "°C and millimeters"                         | :metric
  us               | "°F and inches"                              | :us
  tenths           | "Tenths of °C and of millimeters (raw GHCN)" | :metric
}

pub type Cell = reading(Int) | blank | unreadable | impossible

// The order of a date that ends with its year.
pub type DateOrder = day_first | month_first

const blank_words: List<Text> = ["", "m", "na", "n/a", "nan", "null", "-", "--", "---", "*"]
const blank_numbers = [-9999.0, -999.9, -999.0, -99.99, -99.9, 999.9, 9999.0, 9999.9]

// These are a little beyond the world's records, in a reading's own steps.
table possible_range(units: Units, quantity: Quantity) -> (Int, Int) {
  :metric | :temperature => (-950, 600)
  :us     | :temperature => (-1400, 1400)
  :metric | :rain        => (0, 20_000)
  :us     | :rain        => (0, 8000)
}

pub fn read_cell(cell: Str, quantity: Quantity, notation: Notation) -> Cell {
  text = cell.trim().lower_ascii()
  if blank_words.has(text) { return :blank }

  // A trace is rain that was seen, but was too little to measure.
  if quantity == :rain and text is "t" | "tr" | "trace" { return :reading(0) }
  number = text.replace(",", ".").replace("−", "-").to_float() else return :unreadable

  // In tenths, −99 is just a cold night.
  if blank_numbers.has(number) or (number == -99.0 and notation != :tenths) { return :blank }
  steps = if notation == :tenths { 1 } else { notation.units.steps(quantity) }
  (lowest, highest) = possible_range(notation.units, quantity)
  :reading((number * F64(steps)).round().to_int(low: lowest, high: highest) else return :impossible)
}

// Splits a date such as 2026-07-04, 4/7/2026 or 20260704 into its numbers, and drops any time.
fn date_parts(cell: Str) -> (Int, Int, Int)? {
  text = cell.trim().cut(' ').0.cut('T').0
  if text.size == 8 and text.parse_digits(10) is some(digits) {
    return (digits / 10_000, digits / 100 % 100, digits % 100)
  }

  dashed = text.replace("/", "-").replace(".", "-")
  [one, two, three] = dashed.split('-').list() else return none
  (try one.parse_digits(10), try two.parse_digits(10), try three.parse_digits(10))
}

// A year needs all four digits, since a hundred years of readings would have two of each short one.
pub fn read_day(cell: Str, order: DateOrder) -> Day? {
  (one, two, three) = try date_parts(cell)
  if one >= 1000 { return day_on(one, two, three) }
  if three < 1000 { return none }
  if order == :day_first { day_on(three, two, one) } else { day_on(three, one, two) }
}

// Returns the order in which more of the dates can be read. It's none if the two orders would give
// different days and there's nothing to choose between them.
pub fn date_order(cells: [Text]) -> DateOrder? {
  var day_first_lead = 0, differs = false
  for cell in cells {
    (day_first, month_first) = (read_day(cell, :day_first), read_day(cell, :month_first))
    if day_first is not none { day_first_lead += 1 }
    if month_first is not none { day_first_lead -= 1 }
    if day_first != month_first { differs = true }
  }

  if day_first_lead == 0 and differs { return none }
  if day_first_lead < 0 { :month_first } else { :day_first }
}
