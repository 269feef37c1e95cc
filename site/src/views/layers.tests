import test_tabs { css, open_tab }
import ./drawings { boxes_at, corners_at, degrees_at, rain_at, x_of }
import ./millbrook { first_view, open_millbrook }

with test_tabs

test "a day is drawn from its low to its high, over the normal band" {
  tab = open_millbrook()
  expect tab.name_of(css(".chart")) == "Temperature and rain by day, 21 Dec 2024 – 20 Jun 2025"
  [(top, bottom)] =
    boxes_at(tab, ".bars.shade-8", x_of(tab, first_view, "2025-06-03")) else panic("it has one bar")
  expect (degrees_at(tab, bottom), degrees_at(tab, top)) == (10.0, 36.0)

  // Within a week of 25 May, 89 highs average 20.2 and as many lows 10.0.
  band = corners_at(tab, ".band.inner", x_of(tab, first_view, "2025-05-25"))
  expect band.map(y => degrees_at(tab, y)) == [20.2, 10.0]
  outer = corners_at(tab, ".band.outer", x_of(tab, first_view, "2025-06-03"))
  expect outer.map(y => degrees_at(tab, y)) == [32.0, 8.0]
}

test "a wet day has a bar, a dry day nothing, and a missing day hatching" {
  tab = open_millbrook()
  [dry, wet, missing] = ["2025-06-09", "2025-06-10", "2025-06-11"].map(
    date => x_of(tab, first_view, date)
  ) else panic("there are three")
  expect boxes_at(tab, "path.rain", wet).map(box => rain_at(tab, box.0)) == [12.0]
  expect boxes_at(tab, "path.rain", dry).is_empty() and boxes_at(tab, ".gaps", dry).is_empty()
  expect boxes_at(tab, ".gaps", missing).size == 2
}

test "the axis numbers are clear of the bars and level with their lines, on a phone too" {
  tab = open_tab("/")
  tab.resize(each(1280, 320), 740)
  for button in ["Month", "Decade", "All", "°F", "Month"] {
    tab.click(button)
    (scales, bars) = (tab.bounding_box(css(".scales")), tab.bounding_box(css(".chart")))
    expect scales.y == bars.y and (scales.height - bars.height).abs() < 0.5
    labels = tab.bounding_boxes(css(".timeline :is(.temperature-tick, .rain-tick)"))
    expect labels.size >= 4
      and labels.all(label => label.x >= 0.0 and label.x + label.width <= bars.x)
  }
}
