// Whether a day set a record for its date. It's judged as it would have been that evening, so what
// came in later years makes no difference.
import time { Date }
import ./calendar { Day, Span, date_of, day_on }
import ./series { Series }
import ./station { Measure, Station }

// `direction` is 1 if the highest reading holds the record, and -1 if the lowest does.
pub table Kind  | label: Str      | measure: Measure | direction: Int {
  warmest_day   | "Warmest day"   | :high            | 1
  coldest_day   | "Coldest day"   | :high            | -1
  warmest_night | "Warmest night" | :low             | 1
  coldest_night | "Coldest night" | :low             | -1
  wettest_day   | "Wettest day"   | :rain            | 1
}

// `old_year` is the first year in which the old record was reached.
pub data Record { day: Day, kind: Kind, reading: Int, old_reading: Int, old_year: Int }

pub fn Record.is_tie(self) -> Bool { @reading == @old_reading }

fn reading_in(series: Series, year: Int, date: Date) -> Int? {
  try series.on(try day_on(year, date.month, date.day))
}

fn Kind.beats(self, reading: Int, other: Int) -> Bool {
  if @direction > 0 { reading > other } else { reading < other }
}

// Returns the record that a day broke or tied, among the years from `first_year` up to its own.
// A date's first reading has nothing to beat, and a day without rain is never the wettest.
fn record_on(series: Series, kind: Kind, first_year: Int, date: Date) -> Record? {
  spec today = series.on(date.day_number())
  claim (result is not none)
    == (today is some(reading)
      and (kind != :wettest_day or reading > 0)
      and (any year in first_year..date.year { reading_in(series, year, date) is not none })
      and (every year in first_year..date.year {
        if reading_in(series, year, date) is some(earlier) {
          (reading - earlier) * kind.direction >= 0
        }
      }))

  claim if result is some(record) {
    record.is_tie()
      == any year in first_year..date.year { reading_in(series, year, date) == record.reading }
  }

  claim if result is some(record) {
    today == record.reading
      and record.old_year < date.year
      and reading_in(series, record.old_year, date) == record.old_reading
  }

  reading = try series.on(date.day_number())
  if kind == :wettest_day and reading <= 0 { return none }
  var best: Record? = none
  for year in first_year..date.year {
    invariant if best is some(record) {
      record.reading == reading
        and not kind.beats(record.old_reading, reading)
        and first_year <= record.old_year < year
        and reading_in(series, record.old_year, date) == record.old_reading
    }

    invariant every seen in first_year..year {
      if reading_in(series, seen, date) is some(other) {
        best is some(record) and not kind.beats(other, record.old_reading)
      }
    }

    earlier = reading_in(series, year, date) else continue
    if kind.beats(earlier, reading) { return none }
    if best is some(record) and not kind.beats(earlier, record.old_reading) { continue }
    best = Record { day: date.day_number(), kind, reading, old_reading: earlier, old_year: year }
  }

  best
}

// Returns the records that were broken or tied in a span, oldest first.
pub fn records_during(station: Station, span: Span) -> List<Record> {
  first_year = station.first_year()
  var records = List<Record>()
  for day in span.first..=span.last {
    date = date_of(day)
    for kind in Kind.all {
      if record_on(station.series(kind.measure), kind, first_year, date) is some(record) {
        records.push(record)
      }
    }
  }

  records
}
