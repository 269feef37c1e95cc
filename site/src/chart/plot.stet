// Turns periods into SVG paths. All the bars of one color share a path, so that the chart is a few
// dozen elements however many days it shows.
import ../rules/calendar { Span }
import ../rules/records { Record }
import ./axes { Scale }
import ./periods { Period }
import ./viewport { Viewport }

// These are pixels from the top of the chart.
pub const temperature_top = 26.0
pub const temperature_bottom = 250.0
pub const rain_top = 292.0
pub const rain_bottom = 356.0
pub const height = 380.0

// The normal range of temperature over some days.
pub data Band { span: Span, low: F64, high: F64 }

pub type Plot {
  viewport: Viewport,
  pub readonly width: F64,
  pub readonly temperature: Scale,
  pub readonly rain: Scale,
}

pub fn Plot.new(viewport: Viewport, width: F64, periods: [Period], bands: [Band]) -> Plot {
  var degrees = List<Int>(), depths: List<Int> = [0]
  for period in periods {
    if bar_ends(period, viewport) is some((one, other)) { degrees.extend([one, other]) }
    depths.extend([period.measured.rain, period.normal.rain].filter_map(depth => depth))
  }

  for band in bands {
    degrees.extend([band.low.floor().to_int_clamped(), band.high.ceil().to_int_clamped()])
  }

  Plot {
    viewport,
    width,
    temperature: Scale.fitting(degrees, 9, temperature_top, temperature_bottom),
    rain: Scale.fitting(depths, 2, rain_top, rain_bottom),
  }
}

// A day's or a month's bar runs from its low to its high, and a year's from normal to its mean.
fn bar_ends(period: Period, viewport: Viewport) -> (Int, Int)? {
  if viewport.grain() == :year { return (try period.normal.mean, try period.measured.mean) }
  (low, high) = (period.measured.low, period.measured.high)
  (low else try high, high else try low)
}

pub fn Plot.x(self, day: Int) -> F64 { (@viewport.position_of(day) * @width).round_to(1) }

pub fn Plot.middle(self, span: Span) -> F64 { (@x(span.first) + @x(span.last + 1)) / 2.0 }

fn point(x: F64, y: F64) -> Text { "{x.to_fixed(1)} {y.to_fixed(1)}" }

fn rectangle(left: F64, right: F64, top: F64, bottom: F64) -> Text {
  "M {point(left, top)} H {right.to_fixed(1)} V {bottom.to_fixed(1)} H {left.to_fixed(1)} Z "
}

pub fn Plot.block(self, span: Span, top: F64, bottom: F64) -> Text {
  rectangle(@x(span.first), @x(span.last + 1), top, bottom)
}

// A bar is a little narrower than its days, and is never too short to see.
fn Plot.bar(self, span: Span, scale: Scale, one: Int, other: Int) -> Text {
  (left, right) = (@x(span.first), @x(span.last + 1))
  gap = max(0.14 * (right - left), (right - left - 26.0) / 2.0)
  bottom = scale.y(F64(min(one, other)))
  rectangle(left + gap, right - gap, min(scale.y(F64(max(one, other))), bottom - 1.5), bottom)
}

pub fn Plot.temperature_bars(self, periods: [Period], shade: Int?) -> Text {
  var path = ""
  for period in periods {
    if period.shade == shade and bar_ends(period, @viewport) is some((one, other)) {
      path.add(@bar(period.span, @temperature, one, other))
    }
  }

  path
}

pub fn Plot.rain_bars(self, periods: [Period]) -> Text {
  var path = ""
  for period in periods {
    if period.measured.rain is some(rain) and rain > 0 {
      path.add(@bar(period.span, @rain, 0, rain))
    }
  }

  path
}

pub fn Plot.normal_rain(self, periods: [Period]) -> Text {
  var path = ""
  for period in periods {
    y = @rain.y(F64(period.normal.rain else continue))
    (left, right) = (@x(period.span.first), @x(period.span.last + 1))
    path.add("M {point(left, y)} L {point(right, y)} ")
  }

  path
}

// Gaps are drawn, so that a missing day doesn't look like a dry one.
pub fn Plot.gaps(self, periods: [Period]) -> Text {
  var path = ""
  for period in periods {
    if bar_ends(period, @viewport) is none {
      path.add(@block(period.span, temperature_top, temperature_bottom))
    }

    if period.measured.rain is none { path.add(@block(period.span, rain_top, rain_bottom)) }
  }

  path
}

// A mark is a triangle just beyond the end of its bar. It points up for a highest reading, and down
// for a lowest.
pub fn Plot.mark(self, record: Record) -> Text {
  scale = if record.kind.measure == :rain { @rain } else { @temperature }
  size = (@width / @viewport.days * 0.55).clamp(2.5, 5.0)
  x = @middle(Span.between(record.day, record.day))
  y = scale.y(F64(record.reading))
    + (size + 3.0) * (if record.kind.measure == :low { 1.0 } else { -1.0 })
  rise = size * F64(record.kind.direction)
  "M {point(x - size, y + rise)} L {point(x, y - rise)} L {point(x + size, y + rise)} Z "
}

// The ribbon is broken wherever there's no normal.
pub fn Plot.ribbon(self, bands: [Band]) -> Text {
  var path = "", start = 0
  for end in 1..=bands.size {
    if end < bands.size and bands[end].span.first == bands[end - 1].span.last + 1 { continue }
    path.add(@unbroken_ribbon(bands[start..end]))
    start = end
  }

  path
}

fn Plot.unbroken_ribbon(self, bands: [Band]) -> Text {
  (first, last) = (bands[0], bands[bands.size - 1])
  stops = [(@x(first.span.first), first)]
    + bands.map(band => (@middle(band.span), band))
    + [(@x(last.span.last + 1), last)]
  upper = stops.map(((x, band)) => point(x, @temperature.y(band.high)))
  lower = stops.map(((x, band)) => point(x, @temperature.y(band.low)))
  "M {(upper + lower.reversed()).join(" L ")} Z "
}
