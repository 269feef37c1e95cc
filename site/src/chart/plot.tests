import ../rules/examples { dates }
import ./periods { Figures }

test "a year's bar runs from normal to its mean, and its normal rain is a line" {
  year = Period {
    span: dates("2001-01-01", "2001-12-31"),
    measured: Figures { mean: 115, high: 170, low: 60, rain: 10_000 },
    normal: Figures { mean: 100, high: 150, low: 50, rain: 5000 },
    shade: 8,
  }

  plot = Plot(Viewport { start: F64(year.span.first), days: 36_500.0 }, 2000.0, [year], [])
  expect plot.temperature.ticks() == [100, 105, 110, 115]
  expect plot.temperature_bars([year], 8) == "M 2.8 26.0 H 17.2 V 250.0 H 2.8 Z "
  expect plot.normal_rain([year]) == "M 0.0 324.0 L 20.0 324.0 "
}
