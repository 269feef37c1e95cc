// Looks back from a date, for when it last rained and how long it's known to have been dry. The two
// can disagree, since a missing day is neither wet nor dry.
import ./calendar { Day }
import ./series { Reading }
import ./station { Station }

pub data WetDay { day: Day, rain: Reading }

// Returns the latest wet day that was recorded on or before `last`.
pub fn last_wet_day(station: Station, last: Day) -> WetDay? {
  for day in reverse station.span.first..=last {
    if station.rain.on(day) is some(rain) and rain >= station.units.wet_day {
      return WetDay { day, rain }
    }
  }

  none
}

// Returns how many days in a row were measured as dry, ending with `last`.
pub fn dry_days_by(station: Station, last: Day) -> Int {
  var days = 0
  while station.rain.on(last - days) is some(rain) and rain < station.units.wet_day { days += 1 }
  days
}
