// The stretch of time that the chart shows. A position is a share of the chart's width, from 0
// to 1.
import ../rules/calendar { Day, Span, month_around, year_around }

pub const fewest_days = 14.0
const days_after_record = 10.0

pub data Viewport { start: F64, days: F64 }

// What one bar stands for.
pub type Grain = day | month | year

pub fn Grain.around(self, day: Day) -> Span {
  match self {
    :day => Span.between(day, day)
    :month => month_around(day)
    :year => year_around(day)
  }
}

pub fn Viewport.centered(span: Span, days: F64) -> Viewport {
  Viewport { start: F64(span.first) + (F64(span.days()) - days) / 2.0, days }
}

// Shows a span with some weather on either side.
pub fn Viewport.framing(span: Span) -> Viewport {
  Viewport.centered(span, max(2.0 * F64(span.days()), 182.0))
}

// Frames the latest dates of a record. What follows them is only hatching, so with a year of
// readings to show instead, they go near the right-hand edge.
pub fn Viewport.framing_latest(latest: Span, record: Span) -> Viewport {
  framed = Viewport.framing(latest)
  if record.days() < 365 { return framed }
  Viewport { ..framed, start: F64(record.last + 1) + days_after_record - framed.days }
}

pub fn Viewport.within(self, bounds: Span) -> Viewport {
  days = min(max(@days, fewest_days), F64(bounds.days()))
  Viewport { start: max(min(@start, F64(bounds.last + 1) - days), F64(bounds.first)), days }
}

// Whatever is at `position` stays there.
pub fn Viewport.zoomed(self, scale: F64, position: F64, bounds: Span) -> Viewport {
  days = Viewport { start: @start, days: @days / scale }.within(bounds).days
  Viewport { start: @start + position * (@days - days), days }.within(bounds)
}

pub fn Viewport.moved(self, widths: F64) -> Viewport {
  Viewport { start: @start + widths * @days, days: @days }
}

pub fn Viewport.grain(self) -> Grain {
  if @days <= 750.0 { :day } else if @days <= 5500.0 { :month } else { :year }
}

// Returns where a day begins.
pub fn Viewport.position_of(self, day: Int) -> F64 { (F64(day) - @start) / @days }

// A position past either edge gives the day that's at that edge.
pub fn Viewport.day_at(self, position: F64) -> Day {
  (@start + (position * @days).clamp(0.001, @days - 0.001)).floor().to_int_clamped()
}

pub fn Viewport.span(self) -> Span { Span.between(@day_at(0.0), @day_at(1.0)) }
