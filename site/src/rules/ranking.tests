import ./examples { dates, mild, mild_station, only }
import ./station { Weather }

const five_years = dates("2001-01-01", "2005-12-31")
const ten_days = dates("2005-06-01", "2005-06-10")

fn figures(ranking: Ranking) -> List<(Int, Int)> {
  ranking.ranked.map(year => (year.run.year, year.figure))
}

fn gaps(ranking: Ranking) -> List<(Int, Int)> {
  ranking.left_out.map(year => (year.run.year, year.missing))
}

fn patchy_station() -> Station {
  mild_station(five_years, [
    (only("2002-06-01"), Weather {}),
    (only("2002-06-10"), Weather { ..mild, high: 380 }),
    (dates("2003-06-09", "2003-06-20"), Weather {}),
    (only("2005-06-01"), Weather { high: 300, low: 200, rain: 0 }),
  ])
}

test "one missing day in ten is averaged over, and two leave the year out" {
  ranking = rank(patchy_station(), :mean, :usual, ten_days)
  expect figures(ranking) == [(2001, 150), (2002, 160), (2004, 150), (2005, 160)]
  expect gaps(ranking) == [(2003, 2)]
  expect ranking.place_of(160) == Place { from_top: 1, from_bottom: 3, sharing: 2 }
  expect gaps(rank(patchy_station(), :mean, :strict, ten_days)) == [(2002, 1), (2003, 2)]
  expect gaps(rank(patchy_station(), :mean, :lenient, ten_days)) == []
}

test "a year with a gap can't be the driest" {
  ranking = rank(patchy_station(), :rain, :lenient, ten_days)
  expect figures(ranking) == [(2001, 200), (2004, 200), (2005, 180)]
  expect gaps(ranking) == [(2002, 1), (2003, 2)]
}

test "a year that has lost its January is left out, though that's under a tenth of it" {
  station = mild_station(five_years, [(dates("2002-01-01", "2002-01-31"), Weather {})])
  expect gaps(rank(station, :mean, :lenient, dates("2005-01-01", "2005-12-31"))) == [(2002, 31)]
}

test "the winters that hang off either end of the record are listed" {
  ranking = rank(patchy_station(), :low, :usual, dates("2003-12-01", "2004-02-29"))
  expect gaps(ranking) == [(2000, 31), (2005, 59)]
  expect ranking.ranked.size == 4
}

test "forty years aren't ranked against a period that ends a year after the readings" {
  record = dates("1987-01-01", "2026-12-31")
  expect figures(rank(mild_station(record, []), :mean, :usual, record)) == [(1987, 150)]
}

test "two years may reach ten days beyond the readings, but not eleven" {
  station = mild_station(five_years, [])
  expect figures(rank(station, :mean, :usual, dates("2001-12-22", "2004-01-10"))).size == 4
  expect figures(rank(station, :mean, :usual, dates("2001-12-21", "2004-01-11")))
    == [(2001, 150), (2002, 150)]
}

test "29 February is ranked among leap years alone" {
  ranking = rank(patchy_station(), :high, :usual, only("2004-02-29"))
  expect figures(ranking) == [(2004, 200)] and gaps(ranking) == []
}
