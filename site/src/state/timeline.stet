// The stretch of time that's on the chart, and what's in it.
import ../chart/periods { Period, periods_in }
import ../chart/plot { Band }
import ../chart/viewport { Grain, Viewport }
import ../rules/calendar { Span, year_around }
import ./inquiry
import ./source

var chosen: Viewport? = none

pub live bounds =
  year_around(source.station.span.first).joined(year_around(source.station.span.last))

pub live viewport = (@chosen else Viewport.framing(source.opening_dates)).within(@bounds)
pub live shown = @viewport.span()
pub live grain = @viewport.grain()

pub live years = periods_of(@bounds, :year)
live months = periods_of(@bounds, :month)

pub live periods = match @grain {
  :day => periods_of(@shown, :day)
  :month => @months.filter(month => month.span.overlaps(@shown))
  :year => @years.filter(year => year.span.overlaps(@shown))
}

pub live inner_band = @periods.filter_map(period => normal_low_to_high(period))
pub live outer_band = @periods.filter_map(period => all_but_extremes(period))

fn periods_of(span: Span, grain: Grain) -> List<Period> {
  periods_in(span, grain, source.station, inquiry.normals, inquiry.tolerance)
}

fn normal_low_to_high(period: Period) -> Band? {
  if @grain == :year { return none }
  Band { span: period.span, low: F64(try period.normal.low), high: F64(try period.normal.high) }
}

fn all_but_extremes(period: Period) -> Band? {
  if @grain != :day { return none }
  normal = inquiry.normals.on(period.span.first)
  Band { span: period.span, low: F64(try normal.cold_low), high: F64(try normal.warm_high) }
}
