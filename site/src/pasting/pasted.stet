// The station that was pasted, with whatever has been added to it.
import ../rules/calendar { Day }
import ../rules/station { Station, Weather }
import ./cells { Notation }
import ./labels { Label }
import ./sheet { Sheet }

// `notation` is what the latest paste or addition was written in, and has the station's units. The
// limits are those of its saved form, so any station can be saved.
pub data Pasted {
  name: Text,
  notation: Notation,
  first: Int where -100_000 <= it <= 100_000,
  days: List<Weather> where not it.is_empty(),
  labels: List<Label> = [],
}

pub fn Pasted.new(name: Str, notation: Notation, sheet: Sheet) -> Pasted {
  claim result.labels == sheet.labels and result.notation == notation

  Pasted { name, notation, first: sheet.first, days: sheet.days, labels: sheet.labels }
}

// A day outside the record has no readings.
pub fn Pasted.on(self, day: Int) -> Weather { @days.get(day - @first) else Weather {} }

pub fn Pasted.station(self) -> Station { Station(@name, @notation.units, @first, @days) }

// This compares everything but whether the latest table was in tenths.
pub fn Pasted.is_same_station(self, other: Pasted) -> Bool {
  @name == other.name
    and @notation.units == other.notation.units
    and @first == other.first
    and @days == other.days
    and @labels == other.labels
}

// What's kept gives back each of the sheet's readings, under its own day and measure, and no other.
pub proof fn station_has_the_sheet(name: Str, notation: Notation, sheet: Sheet, day: Day) {
  claim if Pasted(name, notation, sheet) returns kept {
    if kept.station() returns station {
      station.units == notation.units
        and station.highs.on(day) == sheet.on(day).high
        and station.lows.on(day) == sheet.on(day).low
        and station.rain.on(day) == sheet.on(day).rain
    }
  }
}
