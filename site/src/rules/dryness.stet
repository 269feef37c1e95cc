// Looks back from a date, for when it last rained and how long it's known to have been dry. The two
// can disagree, since a missing day is neither wet nor dry.
import ./calendar { Day }
import ./series { Reading }
import ./station { Station }

pub data WetDay { day: Day, rain: Reading }

// The claims' own account of a wet or a dry day. It doesn't use `wet_day`, on purpose.
pub spec fn is_wet(station: Station, day: Int) -> Bool {
  station.rain.on(day) is some(rain) and rain >= if station.units == :us { 4 } else { 10 }
}

pub spec fn is_dry(station: Station, day: Int) -> Bool {
  station.rain.on(day) is not none and not is_wet(station, day)
}

// Returns the latest wet day that was recorded on or before `last`.
pub fn last_wet_day(station: Station, last: Day) -> WetDay? {
  claim if result is some(wet) {
    wet.day <= last and is_wet(station, wet.day) and station.rain.on(wet.day) == wet.rain
  }

  claim every day: Day {
    if day <= last and is_wet(station, day) { result is some(wet) and day <= wet.day }
  }

  for day in reverse station.span.first..=last {
    if station.rain.on(day) is some(rain) and rain >= station.units.wet_day {
      return WetDay { day, rain }
    }
  }

  none
}

// Returns how many days in a row were measured as dry, ending with `last`.
pub fn dry_days_by(station: Station, last: Day) -> Int {
  claim result >= 0 and not is_dry(station, last - result)
  claim every day in last - result + 1..=last { is_dry(station, day) }

  // A missing day never counts as dry.
  claim every day in last - result + 1..=last { station.rain.on(day) is not none }

  var days = 0
  while station.rain.on(last - days) is some(rain) and rain < station.units.wet_day { days += 1 }
  days
}
