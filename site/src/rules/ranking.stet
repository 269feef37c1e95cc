// Ranks a run of dates against the same dates in every other year.
import ./calendar { Day, Span, year_of }
import ./series { Series, divide_rounded }
import ./station { Measure, Station }

// How many missing days are too many, for a temperature. A run may lack `percent` of its days, but
// no more than `days_a_year`, and may reach `days_beyond` either end of the readings.
pub table Tolerance | label: Str      | percent: Int | days_a_year: Int | days_beyond: Int {
  strict            | "None"          | 0            | 0                | 0
  usual             | "A few"         | 10           | 10               | 10
  lenient           | "Twice as many" | 20           | 20               | 20
}

// One year's dates. They belong to the year in which they begin.
pub data Run { year: Int, span: Span }

// `figure` is a mean temperature or a total of rain, to the precision that the page shows.
pub data Ranked { run: Run, figure: Int, missing: Int }

pub data LeftOut { run: Run, missing: Int }

pub data Ranking { ranked: List<Ranked> = [], left_out: List<LeftOut> = [] }

// `sharing` counts the years that have this very figure, so it's a tie if that's more than one.
pub data Place { from_top: Int, from_bottom: Int, sharing: Int }

// A total that skipped a day would count that day as dry, so rain may have none missing. A year
// without a tenth of its days might have lost its whole January, so a long run of temperatures is
// also held to 10 or 20 missing days a year.
pub fn most_missing(measure: Measure, tolerance: Tolerance, span: Span) -> Int {
  claim every missing: Int {
    (missing > result) == are_too_many(missing, span.days(), measure, tolerance)
  }

  if measure == :rain { return 0 }
  min(span.days() * tolerance.percent / 100, span.days().ceil_div(366) * tolerance.days_a_year)
}

// It's none if too many days are missing. Forty years' allowances add up to a whole year, so only
// one year's may be spent beyond an end of the readings.
pub fn figure_of(series: Series, measure: Measure, tolerance: Tolerance, span: Span) -> Int? {
  claim (result is none)
    == (series.tally(span).missing > most_missing(measure, tolerance, span)
      or series.overhang(span) > tolerance.days_beyond)
  claim if measure != :rain and result is some(mean) {
    readings = series.tally(span).measured * measure.readings_a_day
    2 * (mean * readings - series.tally(span).sum).abs() <= readings
  }

  // No figure rests on less than four fifths of its days, and no gap passes for a day without rain.
  claim if result is not none { 5 * series.tally(span).measured >= 4 * span.days() }
  claim if measure == :rain and result is some(total) {
    total == series.tally(span).sum
      and every day in span.first..=span.last { series.on(day) is not none }
  }

  tally = series.tally(span)
  if tally.missing > most_missing(measure, tolerance, span) { return none }
  if series.overhang(span) > tolerance.days_beyond { return none }
  if measure == :rain { return tally.sum }
  divide_rounded(tally.sum, tally.measured * measure.readings_a_day)
}

// A run has each of the selected dates that its year has, and no other day.
spec fn is_like(run: Run, selection: Span) -> Bool {
  every day: Day { run.span.has(day) == selection.has_date_of(day, run.year) }
}

// A year is compared if the record covers any of the selected dates in it.
spec fn is_compared(year: Int, selection: Span, record: Span) -> Bool {
  selection.fits_calendar(year)
    and any day: Day { record.has(day) and selection.has_date_of(day, year) }
}

// Returns the same dates in each year, oldest first, as far as they touch the station's record.
pub fn runs_like(selection: Span, record: Span) -> List<Run> {
  claim every run in result { is_like(run, selection) and run.span.overlaps(record) }
  claim every later in 0..result.size {
    every earlier in 0..later { result[earlier].year < result[later].year }
  }

  claim every year in 0..=9999 {
    if is_compared(year, selection, record) { result.any(run => run.year == year) }
  }

  claim if selection.overlaps(record) { result.any(run => run.span == selection) }

  years_crossed = year_of(selection.last) - year_of(selection.first)
  var runs = List<Run>()
  for year in year_of(record.first) - years_crossed..year_of(record.last) + 1 {
    invariant every seen in year_of(record.first) - years_crossed..year {
      if selection.in_year(seen) is some(span) and span.overlaps(record) {
        runs.has(Run { year: seen, span })
      }
    }

    if selection.in_year(year) is some(span) and span.overlaps(record) {
      runs.push(Run { year, span })
    }
  }

  prove selection.in_year(year_of(selection.first)) == selection
  prove every year in 0..=9999 {
    if is_compared(year, selection, record) { runs.any(run => run.year == year) }
  } by {
    compared_year_is_tried(year, selection, record)
  }

  runs
}

proof fn compared_year_is_tried(year: Int, selection: Span, record: Span) {
  require 0 <= year <= 9999 and is_compared(year, selection, record)
  claim year + year_of(selection.last) - year_of(selection.first) >= year_of(record.first)
  claim year <= year_of(record.last)
  claim selection.in_year(year) is some(span) and span.overlaps(record)
}

// This is the README's rule, in its own numbers.
spec fn are_too_many(missing: Int, days: Int, measure: Measure, tolerance: Tolerance) -> Bool {
  if measure == :rain or tolerance == :strict { return missing > 0 }
  years = (days + 365) / 366
  if tolerance == :usual { return missing * 10 > days or missing > 10 * years }
  missing * 5 > days or missing > 20 * years
}

spec fn reaches_too_far(span: Span, record: Span, tolerance: Tolerance) -> Bool {
  days = if tolerance == :strict { 0 } else if tolerance == :usual { 10 } else { 20 }
  span.first < record.first - days or span.last > record.last + days
}

// Rain is the total, and a temperature is the nearest mean of the days that were measured.
spec fn has_true_figure(year: Ranked, series: Series, measure: Measure) -> Bool {
  sum = series.sum_over(year.run.span.first, year.run.span.last)
  if measure == :rain { return year.figure == sum }
  readings = (year.run.span.days() - year.missing) * if measure == :mean { 2 } else { 1 }
  readings > 0 and 2 * (year.figure * readings - sum).abs() <= readings
}

spec fn Ranking.mentions(self, year: Int) -> Int {
  @ranked.count(it => it.run.year == year) + @left_out.count(it => it.run.year == year)
}

pub spec fn Ranking.is_oldest_first(self) -> Bool {
  every later in 0..@ranked.size {
    every earlier in 0..later { @ranked[earlier].run.year < @ranked[later].run.year }
  }
}

pub fn rank(station: Station, measure: Measure, tolerance: Tolerance, selection: Span) -> Ranking {
  spec series = station.series(measure)

  // Each year is ranked or listed, and none is counted twice.
  claim every year: Int { result.mentions(year) <= 1 }
  claim every year in 0..=9999 {
    if is_compared(year, selection, station.span) { result.mentions(year) == 1 }
  }

  claim every year in result.ranked {
    span = year.run.span
    is_like(year.run, selection)
      and year.missing == series.missing_over(span.first, span.last)
      and not are_too_many(year.missing, span.days(), measure, tolerance)
      and not reaches_too_far(span, station.span, tolerance)
      and has_true_figure(year, series, measure)
  }

  claim every year in result.left_out {
    span = year.run.span
    is_like(year.run, selection)
      and span.overlaps(station.span)
      and year.missing == series.missing_over(span.first, span.last)
      and (are_too_many(year.missing, span.days(), measure, tolerance)
        or reaches_too_far(span, station.span, tolerance))
  }

  // The sentences rely on finding the selected dates themselves, and on the oldest year being
  // first.
  claim if selection.overlaps(station.span) {
    result.ranked.any(it => it.run.span == selection)
      or result.left_out.any(it => it.run.span == selection)
  }

  claim result.is_oldest_first()

  // However long the dates are, none are ranked that reach a month beyond the readings.
  claim every year in result.ranked {
    station.span.first - year.run.span.first < 28 and year.run.span.last - station.span.last < 28
  }

  // No year looks drier than it was because nobody read the gauge.
  claim every year in result.ranked {
    every day in year.run.span.first..=year.run.span.last {
      measure != :rain or station.rain.on(day) is not none
    }
  }

  rank_runs(station.series(measure), measure, tolerance, runs_like(selection, station.span))
}

fn rank_runs(series: Series, measure: Measure, tolerance: Tolerance, runs: [Run]) -> Ranking {
  proved require every later in 0..runs.size {
    every earlier in 0..later { runs[earlier].year < runs[later].year }
  }

  claim result.is_oldest_first()

  // No year goes unmentioned.
  claim result.ranked.size + result.left_out.size == runs.size
  claim every run in runs {
    result.ranked.any(year => year.run == run) or result.left_out.any(year => year.run == run)
  }

  claim every year in result.ranked {
    figure_of(series, measure, tolerance, year.run.span) == year.figure
      and year.missing == series.tally(year.run.span).missing
  }

  claim every year in result.ranked { runs.has(year.run) }
  claim every year in result.left_out { runs.has(year.run) }
  claim every year: Int { result.mentions(year) == runs.count(run => run.year == year) }

  claim every year in result.left_out {
    year.missing == series.tally(year.run.span).missing
      and (year.missing > most_missing(measure, tolerance, year.run.span)
        or series.overhang(year.run.span) > tolerance.days_beyond)
  }

  var ranking = Ranking {}
  for run in runs {
    missing = series.tally(run.span).missing
    match figure_of(series, measure, tolerance, run.span) {
      some(figure) => ranking.ranked.push(Ranked { run, figure, missing })
      none => ranking.left_out.push(LeftOut { run, missing })
    }
  }

  ranking
}

// Years that tie share the better place, from either end, as in 1, 2, 2, 4.
pub fn Ranking.place_of(self, figure: Int) -> Place {
  claim result.from_top == 1 + @ranked.count(year => year.figure > figure)
  claim result.from_bottom == 1 + @ranked.count(year => year.figure < figure)
  claim result.sharing == @ranked.count(year => year.figure == figure)
  claim result.from_top - 1 + result.sharing == @ranked.count(year => year.figure >= figure)
  claim result.from_bottom - 1 + result.sharing == @ranked.count(year => year.figure <= figure)

  // Nothing is called first while another year beats it.
  claim (result.from_top == 1) == every year in @ranked { year.figure <= figure }
  claim (result.from_bottom == 1) == every year in @ranked { year.figure >= figure }

  var place = Place { from_top: 1, from_bottom: 1, sharing: 0 }
  for year in @ranked {
    if year.figure > figure {
      place.from_top += 1
    } else if year.figure < figure {
      place.from_bottom += 1
    } else {
      place.sharing += 1
    }
  }

  place
}

pub fn Place.is_tied(self) -> Bool { @sharing > 1 }

// A place is told from its nearer end, as "3rd coldest" and not "98th warmest". Rain leans to the
// bottom, or else dates that are rainless in every year would tie for the wettest.
pub fn Place.is_nearer_top(self, measure: Measure) -> Bool {
  if measure == :rain { @from_top < @from_bottom } else { @from_top <= @from_bottom }
}

pub fn Place.from_nearer_end(self) -> Int { min(@from_top, @from_bottom) }

pub fn Ranking.find(self, span: Span) -> Ranked? {
  @ranked.first_where(year => year.run.span == span)
}

// Returns the last year before this one with a higher figure, or with a lower. A tie doesn't count.
pub fn Ranking.last_beyond(self, own: Ranked, is_higher: Bool) -> Ranked? {
  spec sign = if is_higher { 1 } else { -1 }
  claim if result is some(found) {
    @ranked.has(found) and found.run.year < own.run.year and sign * found.figure > sign * own.figure
  }

  claim every other in @ranked {
    if @is_oldest_first()
        and other.run.year < own.run.year
        and sign * other.figure > sign * own.figure {
      result is some(found) and other.run.year <= found.run.year
    }
  }

  @ranked.last_where(year => {
    is_beyond = if is_higher { year.figure > own.figure } else { year.figure < own.figure }
    is_beyond and year.run.year < own.run.year
  })
}
