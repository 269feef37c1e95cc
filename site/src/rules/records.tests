import ./examples { dates, day, mild_station, only }
import ./station { Weather }

fn june_firsts(readings: [Weather]) -> Station {
  changes = List.filled_by(readings.size, i => (only("{2001 + i}-06-01"), readings[i]))
  mild_station(dates("2001-01-01", "2008-12-31"), changes)
}

fn marks(station: Station, date: Str) -> List<(Kind, Bool, Int)> {
  records_during(station, only(date)).map(record => (record.kind, record.is_tie(), record.old_year))
}

test "a record stands though a later year beat it, and an equal reading is a tie" {
  station = june_firsts([
    Weather { high: 250 }, Weather { high: 300 }, Weather {}, Weather { high: 300 },
    Weather { high: 280 }, Weather { high: 350 }, Weather { high: 240 },
  ])
  expect marks(station, "2001-06-01") == []
  expect marks(station, "2002-06-01") == [(:warmest_day, false, 2001)]
  expect marks(station, "2003-06-01") == []
  expect marks(station, "2004-06-01") == [(:warmest_day, true, 2002)]
  expect marks(station, "2005-06-01") == []
  expect marks(station, "2006-06-01") == [(:warmest_day, false, 2002)]
  expect marks(station, "2007-06-01") == [(:coldest_day, false, 2001)]
}

test "two days without rain don't tie for the wettest" {
  station = june_firsts([Weather { rain: 0 }, Weather { rain: 0 }, Weather { rain: 5 }])
  expect marks(station, "2002-06-01") == []
  expect marks(station, "2003-06-01") == [(:wettest_day, false, 2001)]
}

test "29 February is judged against other leap days alone" {
  station = mild_station(dates("2001-01-01", "2008-12-31"), [
    (only("2004-02-29"), Weather { low: 150 }),
    (only("2008-02-29"), Weather { low: 120 }),
  ])
  expect marks(station, "2004-02-29") == []
  expect marks(station, "2008-02-29") == [(:coldest_night, false, 2004)]
}
