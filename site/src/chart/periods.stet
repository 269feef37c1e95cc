// What the chart knows about the day, month or year that a bar stands for.
import ../rules/calendar { Span }
import ../rules/normals { Normals }
import ../rules/ranking { Tolerance, figure_of }
import ../rules/station { Measure, Station }
import ../rules/units { Units }
import ./viewport { Grain }

// Shade 0 is the coldest and 8 the warmest.
pub const shade_count = 9
pub const normal_shade = 4

pub data Figures { mean: Int?, high: Int?, low: Int?, rain: Int? }

pub data Period { span: Span, measured: Figures, normal: Figures, shade: Int? }

fn Figures.by(figure: fn(Measure) -> Int?) -> Figures {
  Figures { mean: figure(:mean), high: figure(:high), low: figure(:low), rain: figure(:rain) }
}

// A bar's figures are the ranking's own, so a year that's left out of one is blank in the other.
pub fn periods_in(
  span: Span,
  grain: Grain,
  station: Station,
  normals: Normals,
  tolerance: Tolerance,
) -> List<Period> {
  var periods = List<Period>(), next: Int = span.first
  while next <= span.last {
    days = grain.around(next)
    measured = Figures.by(measure => figure_of(station.series(measure), measure, tolerance, days))
    normal = Figures.by(measure => normals.figure(measure, days))
    periods.push(Period {
      span: days,
      measured,
      normal,
      shade: shade_of(measured, normal, grain, station.units),
    })

    next = days.last + 1
  }

  periods
}

// A year strays from normal far less than a day does. These are tenths of a degree Celsius.
table tenths_per_shade(grain: Grain) -> F64 {
  :day   => 20.0
  :month => 10.0
  :year  => 3.0
}

fn shade_of(measured: Figures, normal: Figures, grain: Grain, units: Units) -> Int? {
  departure = F64((try measured.mean) - (try normal.mean)) / (if units == :us { 1.8 } else { 1.0 })
  normal_shade
    + (departure / tenths_per_shade(grain)).round().to_int_clamped(-normal_shade, normal_shade)
}
