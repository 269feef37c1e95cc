import big
import random
import ./calendar { day_on }
import ./examples { dates, day, mild, mild_station, only }
import ./station { Weather }

const two_years = dates("2001-01-01", "2002-12-31")

test "a reading counts toward a day's normal for a week each way, even across New Year" {
  station = mild_station(two_years, [(only("2002-01-03"), Weather { ..mild, high: 500 })])
  normals = Normals(station, two_years)
  highs =
    ["1999-12-26", "1999-12-27", "2000-01-10", "2000-01-11"].map(it => normals.on(day(it)).high)
  expect highs == [200.0, 210.0, 210.0, 200.0]
  expect normals.figure(:mean, only("2001-01-10")) == 155
  expect normals.figure(:mean, dates("2001-01-01", "2001-01-10")) == 158
  expect Normals(station, dates("2001-01-01", "2001-12-31")).on(day("2002-01-03")).high == 200.0
}

test "missing days don't make the normal drier" {
  station = mild_station(two_years, [(dates("2001-05-01", "2001-07-31"), Weather {})])
  expect Normals(station, two_years).figure(:rain, dates("2002-06-01", "2002-06-10")) == 200
  expect Normals(station, dates("2001-01-01", "2001-12-31")).figure(:rain, only("2002-06-10"))
    is none
}

test "the outer band leaves out one reading in ten at each end" {
  extreme = Weather { high: 400, low: -50 }
  three = mild_station(two_years, [(dates("2001-06-10", "2001-06-12"), extreme)])
  four = mild_station(two_years, [(dates("2001-06-10", "2001-06-13"), extreme)])
  expect Normals(three, two_years).on(day("2001-06-11"))
    is DayNormal { warm_high: some(200), cold_low: some(100), .. }
  expect Normals(four, two_years).on(day("2001-06-11"))
    is DayNormal { warm_high: some(400), cold_low: some(-50), .. }
}

test "a standard baseline has to lie within the record" {
  expect standard_baselines(mild_station(dates("1961-01-02", "2010-12-31"), []))
    == [dates("1981-01-01", "2010-12-31"), dates("1971-01-01", "2000-12-31")]
}

test "counting finds what sorting would" (readings: List<i8>, position: u8) {
  numbers = readings.map(reading => Int(reading))
  expect nth_lowest(numbers, position) == numbers.sorted().get(position)
}

// A record of about seven years, with leap days, whose gaps are drawn too. It has few values, so
// that a normal often falls on a half.
fn draw_station(edit rng: random.Rng) -> Station {
  (risk, lost_month) = ([0.0, 0.1, 0.6][rng.below(3)], rng.below(30))
  first = day("1999-12-01") + rng.below(120)
  Station("Test", :metric, first, List.filled_by(2300 + rng.below(400), at => {
    if date_of(first + at).month == lost_month { return Weather {} }
    var readings: List<Int?> = [rng.below(9) - 2, rng.below(9) - 10, rng.below(2) * rng.below(40)]
    for edit reading in readings {
      if rng.chance(risk) { reading = none }
    }

    Weather { high: readings[0], low: readings[1], rain: readings[2] }
  }))
}

fn draw_run(edit rng: random.Rng) -> Span {
  first = day(["2003-02-20", "2004-02-20", "2003-12-20"][rng.below(3)])
    + rng.below([12, 366][rng.below(2)])
  Span { first, last: first + 1 + rng.below([2, 30, 400][rng.below(3)]) }
}

fn in_leap_year(number: Day) -> Day {
  date = date_of(number)
  day_on(2000, date.month, date.day) else panic("2000 has every date")
}

// This adds up exact fractions, a day at a time.
fn plain_normal(station: Station, baseline: Span, measure: Measure, run: Span) -> Int? {
  var readings = List<(Day, Int)>()
  for number in baseline.first..=baseline.last {
    if station.series(measure).on(number) is some(reading) {
      readings.push((in_leap_year(number), reading))
    }
  }

  var above = big.Integer.from_int(0), below = big.Integer.from_int(1)
  for number in run.first..=run.last {
    date = in_leap_year(number)
    var taken = readings.filter(it => it.0 == date)
    if taken.is_empty() or run.days() == 1 {
      taken = readings.filter(it => not (7 < (it.0 - date).abs() < 366 - 7))
    }

    if taken.is_empty() { return none }
    above = above.mul_int(taken.size).add(below.mul_int(taken.sum(it => it.1)))
    below = below.mul_int(taken.size)
  }

  if measure == :mean { below = below.mul_int(2) }
  if measure != :rain { below = below.mul_int(run.days()) }
  (try above.div_rounded(below, :half_up)).to_int()
}

test "a normal is what a plain model gives, for a run of dates or for one" (seed: Int) {
  var rng = random.new(seed)
  station = draw_station(edit rng)
  baseline = if rng.chance(0.5) { station.span } else { dates("2001-01-01", "2003-12-31") }
  normals = Normals(station, baseline)
  for measure in Measure.all {
    run = draw_run(edit rng)
    for span in [run, Span.between(run.first, run.first)] {
      expect normals.figure(measure, span) == plain_normal(station, baseline, measure, span)
    }
  }
}

test "a run's normal never depends on other dates, if each of its own has a reading" (seed: Int) {
  var rng = random.new(seed)
  (station, run, measure) = (draw_station(edit rng), draw_run(edit rng), Measure.all[rng.below(4)])
  own = Set.of(List.filled_by(run.days(), at => in_leap_year(run.first + at)))
  figures = [Weather {}, Weather { high: 500, low: 400, rain: 9000 }].map(elsewhere => {
    days = List.filled_by(station.span.days(), at => {
      number = station.span.first + at
      if not own.has(in_leap_year(number)) { return elsewhere }
      if run.has(number) { return mild }
      Weather {
        high: station.highs.on(number),
        low: station.lows.on(number),
        rain: station.rain.on(number),
      }
    })

    changed = Station("Test", :metric, station.span.first, days)
    Normals(changed, changed.span).figure(measure, run)
  })

  expect figures[0] is not none and figures[0] == figures[1]
}

test "a normal that's exactly a half is rounded up, though its dates' averages aren't exact" {
  // One July in ten has 0.7 mm on some days. On five, that's 0.35 mm a year.
  record = dates("2001-01-01", "2010-12-31")
  wet = each(5, 15, 25)
  station = mild_station(record, [
    (record, Weather { rain: 0 }),
    (Span { first: day("2001-07-01"), last: day("2001-07-01") + wet - 1 }, Weather { rain: 7 }),
  ])
  expect Normals(station, record).figure(:rain, dates("2010-07-01", "2010-07-31"))
    == (7 * wet + 5) / 10
}
