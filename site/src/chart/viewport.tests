const bounds = Span { first: -1000, last: 2999 }

test "the day under the pointer stays there, even at the closest zoom" {
  before = Viewport { start: -500.0, days: 401.0 }
  after = before.zoomed(each(0.5, 2.0, 1000.0), 0.25, bounds)
  expect before.day_at(0.25) == -400 and after.day_at(0.25) == -400
}

test "no zooming or panning loses the record" (steps: List<(u8, u8, i8)>) {
  var shown = Viewport.framing(bounds).within(bounds)
  expect shown.span() == bounds
  for (scale, position, widths) in steps {
    shown = shown.moved(F64(widths) / 8.0).zoomed(F64(scale) / 16.0, F64(position) / 255.0, bounds)
    expect bounds.covers(shown.span()) and shown.span().days() >= 14
  }
}

test "a year or more opens with its latest month in sight, and its last day in the right-hand tenth" {
  days = each(365, 366, 36_525)
  for last in 0..1461 {
    record = Span { first: last + 1 - days, last }
    latest = Span { first: month_around(last).first, last }
    shown = Viewport.framing_latest(latest, record)
      .within(year_around(record.first).joined(year_around(last)))
    expect shown.span().covers(latest) and shown.position_of(last) >= 0.9
  }
}

test "less than a year opens around its latest month" {
  latest = Span { first: 365, last: 370 }
  expect Viewport.framing_latest(latest, Span { first: 7, last: 370 }) == Viewport.framing(latest)
}
