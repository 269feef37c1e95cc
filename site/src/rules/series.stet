// One kind of reading, day by day. A missing day is none and never zero, so no code can count it as
// dry or cold without saying so.
import ./calendar { Day, Span }

// A reading is a whole number of its unit's smallest step, such as a tenth of a degree. So two
// readings are either equal or not, and a tie is exact.
pub type Reading = Int where -100_000 <= it <= 100_000

// The running totals let a brush add up a hundred years at each move of the pointer.
pub type Series {
  pub readonly first: Day,
  pub readonly readings: List<Reading?>,
  sums: List<Int>,
  counts: List<Int>,
}
  claim @sums.size == @readings.size + 1 and @counts.size == @readings.size + 1
  claim every end in 0..=@readings.size { @sums[end] == @readings[..end].sum(amount) }
  claim every end in 0..=@readings.size { @counts[end] == @readings[..end].count(is_measured) }

// The sum of a span's readings, how many days they came from, and how many days have none.
pub data Tally { sum: Int, measured: Int, missing: Int }

fn amount(reading: Reading?) -> Int { reading else 0 }

fn is_measured(reading: Reading?) -> Bool { reading is not none }

pub fn Series.new(first: Day, take readings: List<Reading?>) -> Series {
  claim result.first == first and result.readings == readings

  var sums: List<Int> = [0], counts: List<Int> = [0]
  for at, reading in readings {
    sums.push(sums[at] + amount(reading))
    counts.push(counts[at] + if is_measured(reading) { 1 } else { 0 })
  }

  Series { first, readings, sums, counts }
}

// A day before the first reading or after the last is missing too.
pub fn Series.on(self, day: Int) -> Reading? {
  if @first <= day < @first + @readings.size { @readings[day - @first] } else { none }
}

// Returns how many days a span sticks out at its worse end. It's at most 0 if the span is inside.
pub fn Series.overhang(self, span: Span) -> Int {
  max(@first - span.first, span.last + 1 - (@first + @readings.size))
}

// Returns how many of the readings come before this day.
fn Series.position(self, day: Int) -> Int { (day - @first).clamp(0, @readings.size) }

// Returns the part of a span from its first reading to its last.
pub fn Series.measured_part(self, span: Span) -> Span? {
  claim if result is some(part) {
    span.covers(part) and @on(part.first) is not none and @on(part.last) is not none
  }

  claim every day in span.first..=span.last {
    if @on(day) is not none { result is some(part) and part.has(day) }
  }

  var found: Span? = none
  for day in span.first..span.last + 1 {
    if @on(day) is not none { found = Span { first: found?.first else day, last: day } }
  }

  found
}

pub spec fn Series.sum_over(self, first: Day, last: Day) -> Int {
  range_list(first, last + 1).sum(day => @on(day) else 0)
}

pub spec fn Series.missing_over(self, first: Day, last: Day) -> Int {
  range_list(first, last + 1).count(day => @on(day) is none)
}

// The running totals add up a slice of the readings, so the proof of `tally` needs this to get from
// there to the days.
proof fn slice_has_the_days(series: Series, first: Day, last: Day) {
  require first <= last

  spec slice = series.readings[series.position(first)..series.position(last + 1)]
  claim slice.sum(amount) == series.sum_over(first, last)
  claim slice.count(is_measured) + series.missing_over(first, last) == last - first + 1

  decreases last - first

  if first < last { slice_has_the_days(series, first, last - 1) }
}

pub fn Series.tally(self, span: Span) -> Tally {
  // These go by the days themselves, so a slip in `position` or `amount` can't hide in them.
  claim result.sum == @sum_over(span.first, span.last)
  claim result.missing == @missing_over(span.first, span.last)
  claim result.measured + result.missing == span.days() and result.missing >= 0
  claim (result.missing == 0) == every day in span.first..=span.last { @on(day) is not none }

  proof slice_has_the_days(self, span.first, span.last)
  (from, to) = (@position(span.first), @position(span.last + 1))
  measured = @counts[to] - @counts[from]
  Tally { sum: @sums[to] - @sums[from], measured, missing: span.days() - measured }
}

// Divides to the nearest whole number. A half goes away from zero.
pub fn divide_rounded(sum: Int, count: Int) -> Int {
  require count > 0
  claim -count <= 2 * (result * count - sum) <= count

  nearest = (2 * sum.abs() + count) / (2 * count)
  if sum < 0 { -nearest } else { nearest }
}
