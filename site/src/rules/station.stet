// A weather station's readings.
import ./calendar { Day, Span, year_of }
import ./series { Reading, Series }
import ./units { Quantity, Units }

// No thermometer on Earth has read beyond these, in tenths of either kind of degree.
pub type Temperature = Int where -1400 <= it <= 1400

pub data Weather { high: Temperature? = none, low: Temperature? = none, rain: Reading? = none }

// What a run of dates can be ranked by. A day's mean is halfway between two readings, so its series
// holds their sum, and `readings_a_day` says what to divide that by.
pub table Measure | label: Str      | quantity: Quantity | readings_a_day: Int {
  mean            | "Temperature"   | :temperature       | 2
  high            | "Daytime highs" | :temperature       | 1
  low             | "Night lows"    | :temperature       | 1
  rain            | "Rain"          | :rain              | 1
}

pub type Station {
  pub readonly name: Text,
  pub readonly units: Units,
  pub readonly span: Span,
  pub readonly highs: Series,
  pub readonly lows: Series,
  pub readonly rain: Series,
  highs_plus_lows: Series,
}
  claim fills(@highs, @span) and fills(@lows, @span) and fills(@rain, @span)
  claim fills(@highs_plus_lows, @span)

spec fn fills(series: Series, span: Span) -> Bool {
  series.first == span.first and series.first + series.readings.size == span.last + 1
}

// `days` has the weather of each day from `first` on.
pub fn Station.new(name: Str, units: Units, first: Day, days: [Weather]) -> Station {
  require not days.is_empty()
  claim result.name == name and result.units == units
  claim result.span.first == first and result.span.last == first + days.size - 1

  // Each reading is under its own day and measure, and a missing one is still missing.
  claim every at, day in days {
    result.highs.on(first + at) == day.high
      and result.lows.on(first + at) == day.low
      and result.rain.on(first + at) == day.rain
  }

  claim every at, day in days {
    sum = result.series(:mean).on(first + at)
    if day.high is some(high) and day.low is some(low) { sum == high + low } else { sum is none }
  }

  Station {
    name,
    units,
    span: Span { first, last: first + days.size - 1 },
    highs: Series(first, days.map(day => day.high)),
    lows: Series(first, days.map(day => day.low)),
    rain: Series(first, days.map(day => day.rain)),
    highs_plus_lows: Series(first, days.map(high_plus_low)),
  }
}

fn high_plus_low(day: Weather) -> Reading? { (try day.high) + (try day.low) }

pub fn Weather.reading(self, measure: Measure) -> Reading? {
  match measure {
    :mean => high_plus_low(self)
    :high => @high
    :low => @low
    :rain => @rain
  }
}

pub fn Station.series(self, measure: Measure) -> read Series {
  claim if measure == :high { result == @highs }
  claim if measure == :low { result == @lows }
  claim if measure == :rain { result == @rain }
  claim every day: Int {
    if result.on(day) is not none { @span.first <= day <= @span.last }
  }

  match measure {
    :mean => @highs_plus_lows
    :high => @highs
    :low => @lows
    :rain => @rain
  }
}

pub fn Station.has_readings(self, measure: Measure) -> Bool {
  @series(measure).tally(@span).measured > 0
}

pub fn Station.first_year(self) -> Int { year_of(@span.first) }

pub fn Station.last_year(self) -> Int { year_of(@span.last) }

test "a day has a mean only if it has both a high and a low" {
  station = Station("Test", :metric, 0, [Weather { high: 205, low: 100 }, Weather { high: 300 }])
  expect station.series(:mean).readings == [305, none]
  expect station.series(:high).readings == [205, 300]
  expect station.span == Span { first: 0, last: 1 }
}
