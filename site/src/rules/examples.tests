// Short ways for tests to write their data.
import time { Date }
import ./calendar { Day, Span }
import ./station { Station, Weather }

pub fn day(text: Str) -> Day {
  (Date.parse(text) else panic("that isn't a date")).day_number()
}

pub fn dates(first: Str, last: Str) -> Span { Span { first: day(first), last: day(last) } }

pub const mild = Weather { high: 200, low: 100, rain: 20 }

// Makes a station at which every day is mild, apart from these.
pub fn mild_station(record: Span, changes: [(Span, Weather)]) -> Station {
  var days = List.filled(record.days(), mild)
  for (span, weather) in changes {
    for changed in span.first..=span.last { days[changed - record.first] = weather }
  }

  Station("Test", :metric, record.first, days)
}

pub fn only(date: Str) -> Span { dates(date, date) }
