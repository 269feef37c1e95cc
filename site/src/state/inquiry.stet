// The dates that are selected, how they're to be judged, and the answer.
import ../rules/calendar { Span, year_of }
import ../rules/normals { Normals, standard_baselines }
import ../rules/ranking { Ranking, Tolerance, rank }
import ../rules/station { Measure }
import ../words/finding { Question, answer }
import ./source

var chosen: Span? = none

// These are the dates under a brush that's still being drawn, and may yet be dropped.
var brush: Span? = none

pub var measure = Measure.mean
pub var tolerance = Tolerance.usual

// This is the first of the 30 years that count as normal, or none for the whole record.
var chosen_start: Int? = none

pub live settled_selection = @chosen?.shared_with(source.station.span) else source.opening_dates
pub live selection = @brush?.shared_with(source.station.span) else @settled_selection

pub live baselines = standard_baselines(source.station)
live standard_baseline = @baselines.first_where(span => year_of(span.first) == @chosen_start)
pub live baseline_start = @standard_baseline.map(span => year_of(span.first))
pub live baseline = @standard_baseline else source.station.span
pub live normals = Normals(source.station, @baseline)
pub live normal = @normals.figure(@measure, @selection)

// One instrument may have been read for fewer years than another.
live measured_baseline = source.station.series(@measure).measured_part(@baseline) else @baseline

pub live ranking = ranking_by(@measure)

pub live finding = answer(
  source.station,
  Question {
    selection: @selection,
    measure: @measure,
    normal: @normal,
    baseline: @measured_baseline,
  },
  @ranking,
)

pub fn ranking_by(measure: Measure) -> Ranking {
  rank(source.station, measure, @tolerance, @selection)
}

pub fn select(span: Span) { @chosen = span }

pub fn brush_over(span: Span) { @brush = span }

pub fn drop_brush() { @brush = none }

pub fn keep_brush() {
  select(@selection)
  drop_brush()
}

pub fn set_measure(measure: Measure) { @measure = measure }

pub fn set_tolerance(tolerance: Tolerance) { @tolerance = tolerance }

pub fn set_baseline_start(year: Int?) { @chosen_start = year }

// A longer record could move the opening dates, or bring back dates or a normal that were chosen at
// another station. This holds on to those that are shown.
pub fn pin_choices() {
  (@chosen, @chosen_start) = (@settled_selection, @baseline_start)
}

pub fn drop_selection() { @chosen = none }

// Dates that suited one station may mean nothing at the next, which may have only a rain gauge.
pub fn start_over() {
  drop_selection()
  @measure = Measure.all.first_where(it => source.station.has_readings(it)) else :mean
}
