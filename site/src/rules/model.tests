// Checks the rules against slow, plain versions that walk the calendar a day at a time. These cover
// the code that feeds the proved functions.
import random
import ./calendar { Span, date_of }
import ./examples { dates }
import ./ranking { rank }
import ./records { records_during }
import ./station { Station, Weather }

// It begins and ends partway through a year, and 1900 wasn't a leap year.
const record = dates("1895-11-20", "1904-03-10")

// There are few values, so that ties are common.
fn noisy_station(seed: Int) -> Station {
  var rng = random.new(seed), days = List<Weather>()
  for _ in 0..record.days() {
    days.push(
      if rng.chance(0.03) {
        Weather {}
      } else {
        Weather { high: rng.below(6), low: -rng.below(6), rain: rng.below(3) }
      }
    )
  }

  Station("Noisy", :metric, record.first, days)
}

// Returns the rain on each of the selection's dates, beginning in this year.
fn rain_in(station: Station, selection: Span, year: Int) -> List<Int?> {
  (from, to) = (date_of(selection.first), date_of(selection.last))
  var readings = List<Int?>()
  for day in record.first - 400..=record.last + 400 {
    date = date_of(day)
    place: (Int, Int, Int) = (date.year - year, date.month, date.day)
    if (0, from.month, from.day) <= place <= (to.year - from.year, to.month, to.day) {
      readings.push(station.rain.on(day))
    }
  }

  readings
}

test "a ranking of rain has just the complete years, with their totals" {
  station = noisy_station(each(1, 2, 3))
  selection = each(
    dates("1899-12-28", "1900-01-04"),
    dates("1896-02-29", "1896-03-12"),
    dates("1900-02-25", "1900-03-02"),
    dates("1904-02-20", "1904-02-29"),
    dates("1901-11-18", "1901-11-22"),
  )
  var expected = List<(Int, Int)>()
  for year in 1895..=1904 {
    readings = rain_in(station, selection, year)
    if not readings.has(none) {
      expected.push((year, readings.sum(reading => reading else 0)))
    }
  }

  expect rank(station, :rain, :lenient, selection).ranked.map(it => (it.run.year, it.figure))
    == expected
}

test "the coldest nights are those that an observer would have noted, day by day" {
  station = noisy_station(each(1, 2, 3))
  var lowest = Map<(Int, Int), Int>(), expected = List<(Int, Bool)>()
  for day in record.first..=record.last {
    low = station.lows.on(day) else continue
    date: (Int, Int) = (date_of(day).month, date_of(day).day)
    if lowest.get(date) is some(before) and low <= before { expected.push((day, low == before)) }
    lowest[date] = min(low, lowest.get(date) else low)
  }

  found = records_during(station, record).filter(it => it.kind == :coldest_night)
  expect found.map(it => (Int(it.day), it.is_tie())) == expected
}
