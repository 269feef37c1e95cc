const bounds = Span { first: -1000, last: 2999 }

test "the day under the pointer stays there, even at the closest zoom" {
  before = Viewport { start: -500.0, days: 401.0 }
  after = before.zoomed(each(0.5, 2.0, 1000.0), 0.25, bounds)
  expect before.day_at(0.25) == -400 and after.day_at(0.25) == -400
}

test "no zooming or panning loses the record" (steps: List<(u8, u8, i8)>) {
  var shown = Viewport.framing(bounds).within(bounds)
  expect shown.span() == bounds
  for (scale, position, widths) in steps {
    shown = shown.moved(F64(widths) / 8.0).zoomed(F64(scale) / 16.0, F64(position) / 255.0, bounds)
    expect bounds.covers(shown.span()) and shown.span().days() >= 14
  }
}
