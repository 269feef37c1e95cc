// The stretch of time that's on the chart, and what's in it.
import ../chart/periods { Period, periods_in }
import ../chart/plot { Band }
import ../chart/viewport { Grain, Viewport, fewest_days }
import ../rules/calendar { Span, year_around }
import ../rules/records { Record, records_during }
import ./inquiry
import ./source

var chosen: Viewport? = none

pub live bounds =
  year_around(source.station.span.first).joined(year_around(source.station.span.last))

live opening = if source.shows_pasted {
  Viewport.framing_latest(source.opening_dates, source.station.span)
} else {
  Viewport.framing(source.opening_dates)
}

pub live viewport = (@chosen else @opening).within(@bounds)
pub live shown = @viewport.span()
pub live grain = @viewport.grain()
pub live can_zoom_in = @viewport.days > fewest_days
pub live can_zoom_out = @viewport.days < F64(@bounds.days())

pub live years = periods_of(@bounds, :year)
live months = periods_of(@bounds, :month)

pub live periods = match @grain {
  :day => periods_of(@shown, :day)
  :month => @months.filter(month => month.span.overlaps(@shown))
  :year => @years.filter(year => year.span.overlaps(@shown))
}

pub live records: List<Record> = if @grain == :day {
  records_during(source.station, @shown)
} else {
  []
}

pub live inner_band = @periods.filter_map(period => normal_low_to_high(period))
pub live outer_band = @periods.filter_map(period => all_but_extremes(period))

fn periods_of(span: Span, grain: Grain) -> List<Period> {
  periods_in(span, grain, source.station, inquiry.normals, inquiry.tolerance)
}

fn normal_low_to_high(period: Period) -> Band? {
  if @grain == :year { return none }
  Band { span: period.span, low: F64(try period.normal.low), high: F64(try period.normal.high) }
}

fn all_but_extremes(period: Period) -> Band? {
  if @grain != :day { return none }
  normal = inquiry.normals.on(period.span.first)
  Band { span: period.span, low: F64(try normal.cold_low), high: F64(try normal.warm_high) }
}

// The buttons zoom toward the selection if it's in sight, and otherwise toward the middle.
pub fn zoom_to(days: F64) {
  @chosen =
    Viewport.centered(inquiry.selection.shared_with(@shown) else @shown, max(days, fewest_days))
}

pub fn zoom_by(scale: F64) { zoom_to(@viewport.days / scale) }

pub fn zoom_at(scale: F64, position: F64) { @chosen = @viewport.zoomed(scale, position, @bounds) }

pub fn pan(widths: F64) { @chosen = @viewport.moved(widths) }

pub fn dive_into(span: Span) {
  @chosen = Viewport.centered(span, max(1.5 * F64(span.days()), fewest_days))
}

// `position` is a share of the whole record.
pub fn center_on(position: F64) {
  middle = F64(@bounds.first) + position * F64(@bounds.days())
  @chosen = Viewport { start: middle - @viewport.days / 2.0, days: @viewport.days }
}

// Selects some dates, and moves the chart if that's needed to see them. It keeps its zoom if it
// can.
pub fn go_to(span: Span) {
  inquiry.select(span)
  days = F64(span.days())
  if days > @viewport.days or (@grain != :day and days < @viewport.days / 200.0) {
    @chosen = Viewport.framing(span)
  } else if not @shown.covers(span) {
    @chosen = Viewport.centered(span, @viewport.days)
  }
}

// This is for a link that's far down the page.
pub fn visit(span: Span) {
  go_to(span)
  Window.scroll_to("top")
}

pub fn start_over() { @chosen = none }
