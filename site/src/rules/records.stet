// Whether a day set a record for its date. It's judged as it would have been that evening, so what
// came in later years makes no difference.
import time { Date }
import ./calendar { Day, Span, date_of, day_on, year_of }
import ./series { Series }
import ./station { Measure, Station }

// `direction` is 1 if the highest reading holds the record, and -1 if the lowest does.
pub table Kind  | label: Str      | measure: Measure | direction: Int {
  warmest_day   | "Warmest day"   | :high            | 1
  coldest_day   | "Coldest day"   | :high            | -1
  warmest_night | "Warmest night" | :low             | 1
  coldest_night | "Coldest night" | :low             | -1
  wettest_day   | "Wettest day"   | :rain            | 1
}

// `old_year` is the first year in which the old record was reached.
pub data Record { day: Day, kind: Kind, reading: Int, old_reading: Int, old_year: Int }

pub fn Record.is_tie(self) -> Bool { @reading == @old_reading }

fn reading_in(series: Series, year: Int, date: Date) -> Int? {
  try series.on(try day_on(year, date.month, date.day))
}

fn Kind.beats(self, reading: Int, other: Int) -> Bool {
  if @direction > 0 { reading > other } else { reading < other }
}

// Returns the record that a day broke or tied, among the years from `first_year` up to its own.
// A date's first reading has nothing to beat, and a day without rain is never the wettest.
fn record_on(series: Series, kind: Kind, first_year: Int, date: Date) -> Record? {
  spec today = series.on(date.day_number())
  claim (result is not none)
    == (today is some(reading)
      and (kind != :wettest_day or reading > 0)
      and (any year in first_year..date.year { reading_in(series, year, date) is not none })
      and (every year in first_year..date.year {
        if reading_in(series, year, date) is some(earlier) {
          (reading - earlier) * kind.direction >= 0
        }
      }))

  claim if result is some(record) {
    record.is_tie()
      == any year in first_year..date.year { reading_in(series, year, date) == record.reading }
  }

  claim if result is some(record) {
    record.day == date.day_number()
      and record.kind == kind
      and today == record.reading
      and first_year <= record.old_year < date.year
      and reading_in(series, record.old_year, date) == record.old_reading
  }

  claim every year in first_year..date.year {
    if result is some(record) and reading_in(series, year, date) is some(earlier) {
      (record.old_reading - earlier) * kind.direction >= 0
        and (earlier != record.old_reading or record.old_year <= year)
    }
  }

  reading = try series.on(date.day_number())
  if kind == :wettest_day and reading <= 0 { return none }
  var best: Record? = none
  for year in first_year..date.year {
    invariant if best is some(record) {
      record.reading == reading
        and not kind.beats(record.old_reading, reading)
        and first_year <= record.old_year < year
        and reading_in(series, record.old_year, date) == record.old_reading
    }

    invariant every seen in first_year..year {
      if reading_in(series, seen, date) is some(other) {
        best is some(record)
          and not kind.beats(other, record.old_reading)
          and (other != record.old_reading or record.old_year <= seen)
      }
    }

    earlier = reading_in(series, year, date) else continue
    if kind.beats(earlier, reading) { return none }
    if best is some(record) and not kind.beats(earlier, record.old_reading) { continue }
    best = Record { day: date.day_number(), kind, reading, old_reading: earlier, old_year: year }
  }

  best
}

// The claims below go by what each kind's name means, and not by the table's columns.
spec fn reading_for(station: Station, kind: Kind, day: Day) -> Int? {
  match kind {
    :warmest_day | :coldest_day => station.highs.on(day)
    :warmest_night | :coldest_night => station.lows.on(day)
    :wettest_day => station.rain.on(day)
  }
}

spec fn is_as_extreme(kind: Kind, reading: Int, other: Int) -> Bool {
  if kind is :coldest_day | :coldest_night { reading <= other } else { reading >= other }
}

// This is the reading on `other`, if that's the same date as `day` in an earlier year.
spec fn rival_reading(station: Station, kind: Kind, day: Day, other: Day) -> Int? {
  (own, rival) = (date_of(day), date_of(other))
  if rival.year >= own.year or rival.month != own.month or rival.day != own.day { return none }
  reading_for(station, kind, other)
}

spec fn is_record(station: Station, kind: Kind, day: Day) -> Bool {
  opaque

  reading = reading_for(station, kind, day) else return false
  (kind != :wettest_day or reading > 0)
    and (any other: Day { rival_reading(station, kind, day, other) is not none })
    and every other: Day {
      if rival_reading(station, kind, day, other) is some(rival) {
        is_as_extreme(kind, reading, rival)
      }
    }
}

// It has the day's own reading, the best of the earlier ones, and the first year that reached that.
spec fn is_told_truly(station: Station, record: Record) -> Bool {
  (kind, day) = (record.kind, record.day)
  reading_for(station, kind, day) == record.reading
    and (any other: Day {
      year_of(other) == record.old_year
        and rival_reading(station, kind, day, other) == record.old_reading
    })
    and every other: Day {
      if rival_reading(station, kind, day, other) is some(rival) {
        is_as_extreme(kind, record.old_reading, rival)
          and (rival != record.old_reading or record.old_year <= year_of(other))
      }
    }
}

// Looking in each year from the station's first finds every rival, and nothing else.
proof fn years_have_the_rivals(station: Station, kind: Kind, day: Day) {
  spec series = station.series(kind.measure)
  claim every other: Day {
    if rival_reading(station, kind, day, other) is some(rival) {
      station.first_year() <= year_of(other) < year_of(day)
        and reading_in(series, year_of(other), date_of(day)) == rival
    }
  }

  claim every year in station.first_year()..year_of(day) {
    if reading_in(series, year, date_of(day)) is some(rival) {
      day_on(year, date_of(day).month, date_of(day).day) is some(other)
        and year_of(other) == year
        and rival_reading(station, kind, day, other) == rival
    }
  }
}

proof fn day_is_judged_truly(station: Station, kind: Kind, day: Day) {
  spec found = record_on(station.series(kind.measure), kind, station.first_year(), date_of(day))
  claim (found is not none) == is_record(station, kind, day)
  claim if found is some(record) {
    record.day == day and record.kind == kind and is_told_truly(station, record)
  }

  years_have_the_rivals(station, kind, day)
}

// Returns the records that were broken or tied in a span, oldest first.
pub fn records_during(station: Station, span: Span) -> List<Record> {
  claim every record in result {
    span.has(record.day)
      and is_record(station, record.kind, record.day)
      and is_told_truly(station, record)
  }

  claim every day in span.first..=span.last {
    every kind: Kind {
      if is_record(station, kind, day) { result.any(it => it.day == day and it.kind == kind) }
    }
  }

  claim every record in result {
    record.is_tie() == any other: Day {
      rival_reading(station, record.kind, record.day, other) == record.reading
    }
  }

  // None is counted twice.
  claim every later in 0..result.size {
    every earlier in 0..later {
      result[earlier].day < result[later].day
        or (result[earlier].day == result[later].day and result[earlier].kind != result[later].kind)
    }
  }

  first_year = station.first_year()
  var records = List<Record>()
  for day in span.first..span.last + 1 {
    invariant every seen in span.first..day {
      every kind: Kind {
        if is_record(station, kind, seen) { records.any(it => it.day == seen and it.kind == kind) }
      }
    }

    date = date_of(day)
    for at, kind in Kind.all {
      invariant every record in records {
        record.day < day or (record.day == day and Int(record.kind) < at)
      }

      proof day_is_judged_truly(station, kind, day)
      if record_on(station.series(kind.measure), kind, first_year, date) is some(record) {
        records.push(record)
      }
    }
  }

  records
}
