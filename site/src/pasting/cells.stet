// Reads one cell of a pasted table. It's only tested.
import ../rules/calendar { Day, day_on }
import ../rules/units { Quantity, Units }

// How a table's numbers are written.
pub table Notation | label: Str                                   | units: Units {
  metric           | "°C and millimeters"                         | :metric
  us               | "°F and inches"                              | :us
  tenths           | "Tenths of °C and of millimeters (raw GHCN)" | :metric
}

pub type Cell = reading(Int) | blank | unreadable | impossible | likely_mark

// The order of a date that ends with its year.
pub table DateOrder | label: Str {
  day_first         | "Day-first, so that 4/7/2026 is 4 July"
  month_first       | "Month-first, so that 4/7/2026 is 7 April"
}

const blank_words: List<Text> = ["", "m", "na", "n/a", "nan", "null", "-", "--", "---", "*"]
const blank_numbers = [-9999.0, -999.9, -999.0, -99.99, -99.9, 999.9, 9999.0, 9999.9]

// So many millimeters can fall in a day, but these are far likelier to mark a missing one.
const likely_marks = [99.99, 999.0]

// These are a little beyond the world's records, in a reading's own steps.
table possible_range(units: Units, quantity: Quantity) -> (Int, Int) {
  :metric | :temperature => (-950, 600)
  :us     | :temperature => (-1400, 1400)
  :metric | :rain        => (0, 20_000)
  :us     | :rain        => (0, 8000)
}

pub fn read_cell(cell: Str, quantity: Quantity, notation: Notation) -> Cell {
  text = cell.trim().lower_ascii()
  if blank_words.has(text) { return :blank }

  // A trace is rain that was seen, but was too little to measure.
  if quantity == :rain and text is "t" | "tr" | "trace" { return :reading(0) }
  plain = text.replace(",", ".").replace("−", "-")
  number = plain.to_float() else return :unreadable

  // In tenths, −99 is just a cold night.
  if blank_numbers.has(number) or (number == -99.0 and notation != :tenths) { return :blank }
  if quantity == :rain and notation == :metric and likely_marks.has(number) { return :likely_mark }
  steps = if notation == :tenths { 1 } else { notation.units.steps(quantity) }

  // Rounding would pass these off as readings, and often as a dry day.
  if quantity == :rain and number < 0.0 { return :impossible }
  if notation == :tenths and number != number.round() { return :impossible }

  // Three digits after a mark may be thousands.
  if notation == :tenths and plain.cut('.').1?.size == 3 { return :impossible }
  (lowest, highest) = possible_range(notation.units, quantity)
  :reading((number * F64(steps)).round().to_int(low: lowest, high: highest) else return :impossible)
}

// Splits a date such as 2026-07-04, 4/7/2026 or 20260704 into its numbers, and drops any time.
pub fn date_parts(cell: Str) -> (Int, Int, Int)? {
  (opening, rest) = cell.trim().cut(' ')
  if rest is some(ending) and ends_with_reading(ending) { return none }
  text = opening.cut('T').0
  if has_date(cell.trim().bytes[text.size..]) { return none }
  if text.size == 8 and text.parse_digits(10) is some(digits) {
    return (digits / 10_000, digits / 100 % 100, digits % 100)
  }

  dashed = text.replace("/", "-").replace(".", "-")
  [one, two, three] = dashed.split('-').list() else return none
  (try one.parse_digits(10), try two.parse_digits(10), try three.parse_digits(10))
}

// What follows a date may be a time, which is never a year, a month and a day in either direction.
fn has_date(text: [u8]) -> Bool {
  if text.size < 8 { return false }
  digits = text.map(byte => if byte.is_digit() { byte } else { ' ' })
  numbers = digits.words().list().filter_map(word => word.utf8_lossy().parse_digits(10))
  for at, number in numbers {
    if 1700_00_00 <= number <= 9999_12_31 { return true }
    if at < 2 or max(numbers[at - 2], number) < 1700 { continue }
    parts = (numbers[at - 2], numbers[at - 1], number)
    if DateOrder.all.any(order => day_from(parts, order) is not none) { return true }
  }

  false
}

// A line such as "2026-07-04 20,5 10,5 0,3" can be split at its commas by mistake. Its first cell
// then ends with a number that's too short to be a time or a zone.
fn ends_with_reading(text: Str) -> Bool {
  word = (text.cut_last(' ').1 else text).replace("−", "-")
  word.size <= 3 and word.to_int() is not none
}

// It needn't be a date that exists.
pub fn looks_like_date(cell: Str) -> Bool { date_parts(cell) is not none }

// A year needs all four digits, since a hundred years of readings would have two of each short one.
pub fn read_day(cell: Str, order: DateOrder) -> Day? { day_from(try date_parts(cell), order) }

pub fn day_from(parts: (Int, Int, Int), order: DateOrder) -> Day? {
  (one, two, three) = parts
  if one >= 1000 { return day_on(one, two, three) }
  if three < 1000 { return none }
  if order == :day_first { day_on(three, two, one) } else { day_on(three, one, two) }
}
