// Settles whether a table's dates are day-first or month-first. What `date_order` works out is
// proved. Falling back on the person's choice, and the refusals, are only tested.
import ./cells { DateOrder, date_parts, day_from, read_day }
import ./refusal { Refusal, WrittenDate }

// `chosen` is used only if the dates could be in either order.
pub fn order_of(dates: [WrittenDate], chosen: DateOrder?) -> DateOrder {
  if date_order(dates.map(date => copy date.text)) is some(order) { return order }
  refusal = why_no_order(dates)
  if refusal == :unclear_dates and chosen is some(order) { order } else { fail refusal }
}

fn why_no_order(dates: [WrittenDate]) -> Refusal {
  day_first =
    dates.first_where(date => needs_order(date.text, :day_first)) else return :unclear_dates
  month_first =
    dates.first_where(date => needs_order(date.text, :month_first)) else return :unclear_dates
  :mixed_dates(day_first, month_first)
}

// Whether a date can be read in this order alone.
fn needs_order(cell: Str, order: DateOrder) -> Bool {
  DateOrder.all.all(tried => (read_day(cell, tried) is not none) == (tried == order))
}

// Whether some date can be read in this order alone.
spec fn is_needed(cells: [Text], order: DateOrder) -> Bool {
  other: DateOrder = if order == :day_first { :month_first } else { :day_first }
  any cell in cells {
    read_day(cell, order) is not none and read_day(cell, other) is none
  }
}

spec fn order_matters(cells: [Text]) -> Bool {
  any cell in cells { read_day(cell, :day_first) != read_day(cell, :month_first) }
}

// Returns the order in which the dates can be read. It's none if the two orders would give
// different days and there's nothing to choose between them, or if some dates need one and some the
// other.
fn date_order(cells: [Text]) -> DateOrder? {
  claim if result == :day_first { not is_needed(cells, :month_first) }
  claim if result == :month_first { not is_needed(cells, :day_first) }
  claim (result is none)
    == (order_matters(cells) and is_needed(cells, :day_first) == is_needed(cells, :month_first))

  var needs_day_first = false, needs_month_first = false, differs = false
  for at, cell in cells {
    invariant differs == order_matters(cells[..at])
    invariant needs_day_first == is_needed(cells[..at], :day_first)
    invariant needs_month_first == is_needed(cells[..at], :month_first)

    parts = date_parts(cell) else continue
    (day_first, month_first) = (day_from(parts, :day_first), day_from(parts, :month_first))
    if day_first == month_first { continue }
    differs = true
    if month_first is none { needs_day_first = true }
    if day_first is none { needs_month_first = true }
  }

  if differs and needs_day_first == needs_month_first { return none }
  if needs_month_first { :month_first } else { :day_first }
}
