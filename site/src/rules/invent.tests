import ./examples { dates }

test "an invented century has a believable climate, and a few gaps" {
  station = invent(0, :metric)
  expect station.span == dates("1927-01-01", "2026-12-31")
  rain = station.rain.tally(century)
  expect 500 < rain.sum / 10 / 100 < 900 and 200 < rain.missing < 500
  expect station.highs.tally(dates("2026-07-01", "2026-07-31")).sum / 31 > 220
  expect station.lows.tally(dates("2026-01-01", "2026-01-31")).sum / 31 < 30
  for day in century.first..=century.last {
    if station.highs.on(day) is some(high) and station.lows.on(day) is some(low) {
      expect low < high
    }
  }
}

test "a seed has the same weather in either units" {
  (metric, us) = (invent(3, :metric), invent(3, :us))
  for day in century.first..=century.last {
    match (metric.highs.on(day), us.highs.on(day)) {
      (some(celsius), some(fahrenheit)) =>
        expect (celsius * 18 + 3200 - fahrenheit * 10).abs() <= 14
      (celsius, fahrenheit) => expect celsius is none and fahrenheit is none
    }
  }
}
