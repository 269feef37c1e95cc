// Checks the rules against slow, plain versions that walk the calendar a day at a time. These cover
// the code that feeds the proved functions.
import random
import ./calendar { Span, date_of }
import ./examples { dates }
import ./ranking { LeftOut, Ranked, Ranking, Run, Tolerance, rank }
import ./records { Kind, Record, records_during }
import ./station { Measure, Station, Weather }

// It begins and ends partway through a year, and 1900 wasn't a leap year.
const record = dates("1895-11-20", "1904-03-10")

// There are few values, so that ties are common. Each instrument fails by itself, so a day may have
// a high and no low.
fn patchy_days(seed: Int) -> List<Weather> {
  var rng = random.new(seed), days = List<Weather>()
  gaps = [0.002, 0.015, 0.03, 0.06, 0.12][rng.below(5)]
  for _ in 0..record.days() {
    var weather = Weather { high: rng.below(9) - 2, low: -2 - rng.below(6), rain: rng.below(3) }
    if rng.chance(gaps) { weather.high = none }
    if rng.chance(gaps) { weather.low = none }
    if rng.chance(gaps) { weather.rain = none }
    days.push(weather)
  }

  days
}

// Returns the days that have the selection's dates, beginning in this year.
fn same_dates(selection: Span, year: Int) -> List<Int> {
  (from, to) = (date_of(selection.first), date_of(selection.last))
  is_whole_months = from.day == 1 and date_of(selection.last + 1).day == 1
  end: (Int, Int, Int) = (to.year - from.year, to.month, if is_whole_months { 31 } else { to.day })
  new_year = examples.day("{year}-01-01")
  var days = List<Int>()
  for day in new_year..new_year + selection.days() + 370 {
    date = date_of(day)
    place: (Int, Int, Int) = (date.year - year, date.month, date.day)
    if (0, from.month, from.day) <= place <= end { days.push(day) }
  }

  days
}

fn plain_reading(weather: Weather, measure: Measure) -> F64? {
  match measure {
    :mean => F64((try weather.high) + (try weather.low)) / 2.0
    :high => F64(try weather.high)
    :low => F64(try weather.low)
    :rain => F64(try weather.rain)
  }
}

fn plain_allowance(days: Int, measure: Measure, tolerance: Tolerance) -> Int {
  match (measure, tolerance) {
    (:rain, _) | (_, :strict) => 0
    (_, :usual) => min(days / 10, 10 * days.ceil_div(366))
    (_, :lenient) => min(days / 5, 20 * days.ceil_div(366))
  }
}

fn expect_plain_rankings(seed: Int, selection: Span) {
  weather = patchy_days(seed)
  station = Station("Patchy", :metric, record.first, weather)
  years = List.filled_by(20, i => (1887 + i, same_dates(selection, 1887 + i)))
  for measure in Measure.all {
    for tolerance in Tolerance.all {
      var expected = Ranking {}
      for (year, days) in years {
        covered = days.filter_map(day => weather.get(day - record.first))
        if covered.is_empty() { continue }
        run = Run { year, span: Span { first: days[0], last: days[days.size - 1] } }
        readings = covered.filter_map(day => plain_reading(day, measure))
        missing = days.size - readings.size
        beyond = max(days.count(day => day < record.first), days.count(day => day > record.last))
        if missing > plain_allowance(days.size, measure, tolerance)
            or beyond > plain_allowance(365, measure, tolerance) {
          expected.left_out.push(LeftOut { run, missing })
        } else {
          exact = readings.sum() / if measure == :rain { 1.0 } else { F64(readings.size) }
          figure = exact.round().to_int() else panic("a figure is finite")
          expected.ranked.push(Ranked { run, figure, missing })
        }
      }

      expect rank(station, measure, tolerance, selection) == expected
    }
  }
}

test "any dates are ranked as the plain model ranks them" (seed: Int) {
  var rng = random.new(seed)
  first = record.first + rng.below(record.days())
  length = rng.below([12, 40, 800][rng.below(3)])
  expect_plain_rankings(seed, Span { first, last: min(first + length, record.last) })
}

test "leap days, whole months and the record's ends are ranked as the plain model ranks them" {
  selection = each(
    dates("1896-02-29", "1896-02-29"),
    dates("1896-02-29", "1896-03-12"),
    dates("1896-02-29", "1897-02-28"),
    dates("1896-02-01", "1896-02-28"),
    dates("1904-02-20", "1904-02-29"),
    dates("1900-02-01", "1900-02-28"),
    dates("1900-02-25", "1900-03-02"),
    dates("1899-12-01", "1900-02-28"),
    dates("1899-12-28", "1900-01-04"),
    dates("1901-11-18", "1901-11-22"),
    dates("1895-11-20", "1896-03-10"),
    dates("1900-03-10", "1900-11-20"),
    dates("1900-03-11", "1900-11-19"),
    dates("1897-01-01", "1897-12-31"),
    dates("1897-01-01", "1898-01-01"),
    record,
  )
  expect_plain_rankings(each(1, 2, 3), selection)
}

// An observer keeps a book with each date's best reading and its year, and never sees a later day.
fn observed_records(days: [Weather]) -> List<Record> {
  var book = Map<(Kind, Int, Int), (Int, Int)>(), noted = List<Record>()
  for offset, weather in days {
    day = record.first + offset
    date = date_of(day)
    entries: List<(Kind, Int?, Int)> = [
      (:warmest_day, weather.high, 1),
      (:coldest_day, weather.high, -1),
      (:warmest_night, weather.low, 1),
      (:coldest_night, weather.low, -1),
      (:wettest_day, weather.rain, 1),
    ]
    for (kind, entry, sign) in entries {
      reading = entry else continue
      page: (Kind, Int, Int) = (kind, date.month, date.day)
      if book.get(page) is some((old_reading, old_year)) {
        if sign * reading >= sign * old_reading and (kind, reading) != (:wettest_day, 0) {
          noted.push(Record { day, kind, reading, old_reading, old_year })
        }

        if sign * reading <= sign * old_reading { continue }
      }

      book[page] = (reading, date.year)
    }
  }

  noted
}

test "the records are those that an observer would have noted, day by day" (
  seed: Int,
  from: u16,
  length: u8,
) {
  days = patchy_days(seed)
  (station, expected) = (Station("Patchy", :metric, record.first, days), observed_records(days))
  found = records_during(station, record)
  expect found == expected
  expect found.all(it => it.is_tie() == (it.reading == it.old_reading))
  expect Kind.all.all(kind => found.any(it => it.kind == kind and it.is_tie()))

  first = record.first + Int(from) % record.days()
  part = Span { first, last: first + length }
  expect records_during(station, part) == expected.filter(it => part.has(it.day))
}
