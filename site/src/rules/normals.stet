// What's normal for the season. A single day's normal comes from all the readings within a week of
// it, in each year of a baseline, so that one odd day doesn't put a notch in it. A run's comes from
// its own dates, so that a wet June doesn't make May's wetter.
import big
import ./calendar { Day, Span, date_of, whole_years }
import ./series { Series }
import ./station { Measure, Station }

const days_each_side = 7
const dates_in_year = 366
const days_before_month = [0, 31, 60, 91, 121, 152, 182, 213, 244, 274, 305, 335]

// A single day's normal. Its averages are floats, since they're drawn but never added up.
// Nine highs in ten are at or below `warm_high`, and nine lows in ten at or above `cold_low`.
// A field is none if the baseline has no such reading at that time of year.
pub data DayNormal {
  mean: F64?,
  high: F64?,
  low: F64?,
  rain: F64?,
  warm_high: Int?,
  cold_low: Int?,
}

// It's kept as a fraction, so that a run's normal is rounded just once.
type Average { sum: Int, count: Int }

fn average_of(readings: [Int]) -> Average? {
  if readings.is_empty() { none } else { Average { sum: readings.sum(), count: readings.size } }
}

fn Average.to_float(self) -> F64 { F64(@sum) / F64(@count) }

// `for_single_days` has each date's normal. `for_runs` has, for each measure, what each date adds
// to the normal of two days or more.
pub type Normals { for_single_days: List<DayNormal>, for_runs: List<List<Average?>> }

// Returns a day's place in a leap year, so that 1 March has the same place in every year.
fn place_in_year(day: Day) -> Int {
  date = date_of(day)
  days_before_month[date.month - 1] + date.day - 1
}

pub fn Normals.new(station: Station, baseline: Span) -> Normals {
  var days_by_date = List.filled(dates_in_year, List<Int>())
  for day in baseline.first..=baseline.last { days_by_date[place_in_year(day)].push(day) }
  for_single_days =
    List.filled_by(dates_in_year, place => day_normal_of(station, days_near(days_by_date, place)))
  for_runs = Measure.all.map(measure => List.filled_by(dates_in_year, place => {
    average_for_runs(station.series(measure), days_by_date, place)
  }))

  Normals { for_single_days, for_runs }
}

// Only a date that has no reading of its own takes in those near it.
fn average_for_runs(series: Series, days_by_date: [List<Int>], place: Int) -> Average? {
  var readings = readings_on(series, days_by_date[place])
  if readings.is_empty() {
    readings = readings_on(series, days_near(days_by_date, place))
  }

  average_of(readings)
}

fn days_near(days_by_date: [List<Int>], place: Int) -> List<Int> {
  var days = List<Int>()
  for near in place - days_each_side..=place + days_each_side {
    days.extend(days_by_date[near.floor_mod(dates_in_year)])
  }

  days
}

fn day_normal_of(station: Station, days: [Int]) -> DayNormal {
  highs = readings_on(station.highs, days)
  lows = readings_on(station.lows, days)
  highs_plus_lows = readings_on(station.series(:mean), days)
  DayNormal {
    mean: average_of(highs_plus_lows).map(sum => sum.to_float() / 2.0),
    high: average_of(highs)?.to_float(),
    low: average_of(lows)?.to_float(),
    rain: average_of(readings_on(station.rain, days))?.to_float(),
    warm_high: nth_lowest(highs, highs.size - 1 - highs.size / 10),
    cold_low: nth_lowest(lows, lows.size / 10),
  }
}

fn readings_on(series: Series, days: [Int]) -> List<Int> { days.filter_map(day => series.on(day)) }

// This is `readings.sorted().get(position)`. Temperatures have few values, so counting them is
// several times quicker than sorting.
pub fn nth_lowest(readings: [Int], position: Int) -> Int? {
  lowest = try readings.min()
  var counts = List.filled((try readings.max()) - lowest + 1, 0), passed = 0
  for reading in readings { counts[reading - lowest] += 1 }
  for offset, count in counts {
    passed += count
    if passed > position { return lowest + offset }
  }

  none
}

pub fn Normals.on(self, day: Day) -> DayNormal { @for_single_days[place_in_year(day)] }

fn DayNormal.measure(self, measure: Measure) -> F64? {
  match measure {
    :mean => @mean
    :high => @high
    :low => @low
    :rain => @rain
  }
}

// Returns the normal mean temperature or total of rain for a run of dates.
pub fn Normals.figure(self, measure: Measure, span: Span) -> Int? {
  if span.days() == 1 {
    return (try @on(span.first).measure(measure)).round().to_int()
  }

  var sums_by_count = Map<Int, Int>()
  for day in span.first..=span.last {
    Average { sum, count } = try @for_runs[Int(measure)][place_in_year(day)]
    sums_by_count.get_or_insert(count, 0) += sum
  }

  // A patchy station's dates have so many different counts that their product outgrows an Int.
  var numerator = big.Integer.from_int(0), denominator = big.Integer.from_int(1)
  for count, sum in sums_by_count {
    numerator = numerator.mul_int(count).add(denominator.mul_int(sum))
    denominator = denominator.mul_int(count)
  }

  shares = if measure == :rain { 1 } else { span.days() * measure.readings_a_day }
  (try numerator.div_rounded(denominator.mul_int(shares), :half_up)).to_int()
}

// Returns the 30-year periods that weather services use, such as 1991 to 2020, which lie within a
// station's record. The latest is first.
pub fn standard_baselines(station: Station) -> List<Span> {
  var baselines = List<Span>()
  for year in reverse station.first_year()..=station.last_year() {
    if year % 10 == 1 and whole_years(year, year + 29) is some(span) and station.span.covers(span) {
      baselines.push(span)
    }
  }

  baselines
}
