// Ranks a run of dates against the same dates in every other year.
import ./calendar { Span, year_of }
import ./series { Series, divide_rounded }
import ./station { Measure, Station }

// How many missing days are too many, for a temperature.
pub table Tolerance | label: Str      | percent: Int {
  strict            | "None"          | 0
  usual             | "A few"         | 10
  lenient           | "Twice as many" | 20
}

// One year's dates. They belong to the year in which they begin.
pub data Run { year: Int, span: Span }

// `figure` is a mean temperature or a total of rain, to the precision that the page shows.
pub data Ranked { run: Run, figure: Int, missing: Int }

pub data LeftOut { run: Run, missing: Int }

pub data Ranking { ranked: List<Ranked> = [], left_out: List<LeftOut> = [] }

// `sharing` counts the years that have this very figure, so it's a tie if that's more than one.
pub data Place { from_top: Int, from_bottom: Int, sharing: Int }

// A total that skipped a day would count that day as dry, so rain may have none missing. A year
// without a tenth of its days might have lost its whole January, so a long run of temperatures is
// also held to 10 or 20 missing days a year.
pub fn most_missing(measure: Measure, tolerance: Tolerance, span: Span) -> Int {
  if measure == :rain { return 0 }
  min(span.days() * tolerance.percent / 100, span.days().ceil_div(366) * tolerance.percent)
}

// It's none if too many days are missing.
pub fn figure_of(series: Series, measure: Measure, tolerance: Tolerance, span: Span) -> Int? {
  claim (result is none) == (series.tally(span).missing > most_missing(measure, tolerance, span))
  claim if measure != :rain and result is some(mean) {
    readings = series.tally(span).measured * measure.readings_a_day
    2 * (mean * readings - series.tally(span).sum).abs() <= readings
  }

  // No figure rests on less than four fifths of its days, and no gap passes for a day without rain.
  claim if result is not none { 5 * series.tally(span).measured >= 4 * span.days() }
  claim if measure == :rain and result is some(total) {
    total == series.tally(span).sum
      and every day in span.first..=span.last { series.on(day) is not none }
  }

  tally = series.tally(span)
  if tally.missing > most_missing(measure, tolerance, span) { return none }
  if measure == :rain { return tally.sum }
  divide_rounded(tally.sum, tally.measured * measure.readings_a_day)
}

// Returns the same dates in each year, oldest first, as far as they touch the station's record.
pub fn runs_like(selection: Span, record: Span) -> List<Run> {
  years_crossed = year_of(selection.last) - year_of(selection.first)
  var runs = List<Run>()
  for year in year_of(record.first) - years_crossed..=year_of(record.last) {
    if selection.in_year(year) is some(span) and span.overlaps(record) {
      runs.push(Run { year, span })
    }
  }

  runs
}

pub fn rank(station: Station, measure: Measure, tolerance: Tolerance, selection: Span) -> Ranking {
  rank_runs(station.series(measure), measure, tolerance, runs_like(selection, station.span))
}

fn rank_runs(series: Series, measure: Measure, tolerance: Tolerance, runs: [Run]) -> Ranking {
  // No year goes unmentioned.
  claim result.ranked.size + result.left_out.size == runs.size
  claim every run in runs {
    result.ranked.any(year => year.run == run) or result.left_out.any(year => year.run == run)
  }

  claim every year in result.ranked {
    figure_of(series, measure, tolerance, year.run.span) == year.figure
  }

  claim every year in result.left_out {
    year.missing == series.tally(year.run.span).missing
      and year.missing > most_missing(measure, tolerance, year.run.span)
  }

  var ranking = Ranking {}
  for run in runs {
    missing = series.tally(run.span).missing
    match figure_of(series, measure, tolerance, run.span) {
      some(figure) => ranking.ranked.push(Ranked { run, figure, missing })
      none => ranking.left_out.push(LeftOut { run, missing })
    }
  }

  ranking
}

// Years that tie share the better place, from either end, as in 1, 2, 2, 4.
pub fn Ranking.place_of(self, figure: Int) -> Place {
  claim result.from_top == 1 + @ranked.count(year => year.figure > figure)
  claim result.from_bottom == 1 + @ranked.count(year => year.figure < figure)
  claim result.sharing == @ranked.count(year => year.figure == figure)

  // Nothing is called first while another year beats it.
  claim (result.from_top == 1) == every year in @ranked { year.figure <= figure }
  claim (result.from_bottom == 1) == every year in @ranked { year.figure >= figure }

  var place = Place { from_top: 1, from_bottom: 1, sharing: 0 }
  for year in @ranked {
    if year.figure > figure {
      place.from_top += 1
    } else if year.figure < figure {
      place.from_bottom += 1
    } else {
      place.sharing += 1
    }
  }

  place
}

pub fn Place.is_tied(self) -> Bool { @sharing > 1 }

// A place is told from its nearer end, as "3rd coldest" and not "98th warmest". Rain leans to the
// bottom, or else dates that are rainless in every year would tie for the wettest.
pub fn Place.is_nearer_top(self, measure: Measure) -> Bool {
  if measure == :rain { @from_top < @from_bottom } else { @from_top <= @from_bottom }
}

pub fn Place.from_nearer_end(self) -> Int { min(@from_top, @from_bottom) }

pub fn Ranking.find(self, span: Span) -> Ranked? {
  @ranked.first_where(year => year.run.span == span)
}
