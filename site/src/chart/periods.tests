import ../rules/examples { dates, mild_station }
import ../rules/station { Weather }

test "a warm year is red, a cold one blue, and a patchy one blank" {
  record = dates("2001-01-01", "2004-12-31")
  station = mild_station(record, [
    (dates("2002-01-01", "2002-12-31"), Weather { high: 212, low: 100, rain: 10 }),
    (dates("2003-01-01", "2003-12-31"), Weather { high: 100, low: 0 }),
    (dates("2004-01-01", "2004-01-31"), Weather {}),
  ])
  years =
    periods_in(record, :year, station, Normals(station, dates("2001-01-01", "2001-12-31")), :usual)
  expect years.map(year => year.shade) == [4, 6, 0, none]
  expect years[1].measured == Figures { mean: 156, high: 212, low: 100, rain: 3650 }
  expect years[1].normal == Figures { mean: 150, high: 200, low: 100, rain: 7300 }
}
