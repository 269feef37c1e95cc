// Reads the main chart back as a person would, against its own axes.
import test_tabs { BrowserTab, css }
import ../chart/plot { rain_bottom, rain_top, temperature_bottom, temperature_top }
import ../rules/calendar { Span }
import ../rules/examples { day }

pub const chart = ".chart"

pub fn width_of(tab: BrowserTab, picture: Str) -> F64 {
  number((tab.attribute(css(picture), "viewBox") else "").split(' ').list()[2])
}

fn number(text: Str) -> F64 {
  text.cut(' ').0.replace("−", "-").to_float() else panic("that isn't a number")
}

// Returns where the middle of a date should be, if the chart shows these days.
pub fn x_of(tab: BrowserTab, shown: Span, date: Str) -> F64 {
  width_of(tab, chart) * (F64(day(date) - shown.first) + 0.5) / F64(shown.days())
}

// Returns the top and the bottom of each of a path's rectangles that lie across `x`.
pub fn boxes_at(tab: BrowserTab, path: Str, x: F64) -> List<(F64, F64)> {
  words = (tab.attribute(css(path), "d") else "").split(' ').list()
  var boxes = List<(F64, F64)>()
  for at in 0..words.size - 1 by 10 {
    if number(words[at + 1]) <= x <= number(words[at + 4]) {
      boxes.push((number(words[at + 2]), number(words[at + 6])))
    }
  }

  boxes
}

// Returns how high each of a ribbon's corners at `x` is.
pub fn corners_at(tab: BrowserTab, path: Str, x: F64) -> List<F64> {
  words = (tab.attribute(css(path), "d") else "").split(' ').list()
  var heights = List<F64>()
  for at, word in words {
    if word == "L" and (number(words[at + 1]) - x).abs() < 0.5 {
      heights.push(number(words[at + 2]))
    }
  }

  heights
}

fn read_off(labels: [Text], top: F64, bottom: F64, y: F64) -> F64 {
  (lowest, highest) = (number(labels[0]), number(labels[labels.size - 1]))
  (lowest + (highest - lowest) * (bottom - y) / (bottom - top)).round_to(1)
}

pub fn degrees_at(tab: BrowserTab, y: F64) -> F64 {
  read_off(tab.texts(css(".scales .temperature-tick")), temperature_top, temperature_bottom, y)
}

pub fn rain_at(tab: BrowserTab, y: F64) -> F64 {
  read_off(tab.texts(css(".scales .rain-tick")), rain_top, rain_bottom, y)
}
