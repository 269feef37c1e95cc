import ./examples { dates, day, mild, mild_station, only }
import ./station { Weather }

const two_years = dates("2001-01-01", "2002-12-31")

test "a reading counts toward the normal for a week each way, even across New Year" {
  station = mild_station(two_years, [(only("2002-01-03"), Weather { ..mild, high: 500 })])
  normals = Normals(station, two_years)
  highs =
    ["1999-12-26", "1999-12-27", "2000-01-10", "2000-01-11"].map(it => normals.on(day(it)).high)
  expect highs == [200.0, 210.0, 210.0, 200.0]
  expect normals.figure(:mean, dates("2001-01-01", "2001-01-10")) == 155
  expect Normals(station, dates("2001-01-01", "2001-12-31")).on(day("2002-01-03")).high == 200.0
}

test "missing days don't make the normal drier" {
  station = mild_station(two_years, [(dates("2001-05-01", "2001-07-31"), Weather {})])
  expect Normals(station, two_years).figure(:rain, dates("2002-06-01", "2002-06-10")) == 200
  expect Normals(station, dates("2001-01-01", "2001-12-31")).figure(:rain, only("2002-06-10"))
    is none
}

test "the outer band leaves out one reading in ten at each end" {
  extreme = Weather { high: 400, low: -50 }
  three = mild_station(two_years, [(dates("2001-06-10", "2001-06-12"), extreme)])
  four = mild_station(two_years, [(dates("2001-06-10", "2001-06-13"), extreme)])
  expect Normals(three, two_years).on(day("2001-06-11"))
    is Normal { warm_high: some(200), cold_low: some(100), .. }
  expect Normals(four, two_years).on(day("2001-06-11"))
    is Normal { warm_high: some(400), cold_low: some(-50), .. }
}

test "a standard baseline has to lie within the record" {
  expect standard_baselines(mild_station(dates("1961-01-02", "2010-12-31"), []))
    == [dates("1981-01-01", "2010-12-31"), dates("1971-01-01", "2000-12-31")]
}

test "counting finds what sorting would" (readings: List<i8>, position: u8) {
  numbers = readings.map(reading => Int(reading))
  expect nth_lowest(numbers, position) == numbers.sorted().get(position)
}
