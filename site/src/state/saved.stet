// What's kept in the browser between visits.
import json { Json }
import ../pasting/cells { Notation }
import ../pasting/labels { Label }
import ../pasting/sheet { Sheet }
import ../rules/calendar { Day }
import ../rules/series { Reading }
import ../rules/station { Station, Temperature, Weather }
import ../rules/units { Units }

// `units` are the invented station's. A pasted one has its own.
pub data Settings { shows_pasted: Bool = false, seed: Int = 0, units: Units = :metric }
pub Settings is Json

// Each day is a high, a low and the rain. Without field names, a century is about half a megabyte.
pub data Pasted {
  name: Text,
  units: Units,
  first: Int where -100_000 <= it <= 100_000,
  days: List<(Temperature?, Temperature?, Reading?)> where not it.is_empty(),
  labels: List<Label> = [],
  was_last_in_tenths: Bool = false,
}

pub Pasted is Json

pub fn Pasted.new(name: Str, notation: Notation, sheet: Sheet) -> Pasted {
  claim result.labels == sheet.labels and result.notation() == notation

  Pasted {
    name,
    units: notation.units,
    first: sheet.first,
    days: sheet.days.map(day => (day.high, day.low, day.rain)),
    labels: sheet.labels,
    was_last_in_tenths: notation == :tenths,
  }
}

// Returns what the latest paste or addition was written in.
pub fn Pasted.notation(self) -> Notation {
  if @units == :us { :us } else if @was_last_in_tenths { :tenths } else { :metric }
}

// A day outside the record has no readings.
pub fn Pasted.on(self, day: Int) -> Weather {
  (high, low, rain) = @days.get(day - @first) else return Weather {}
  Weather { high, low, rain }
}

pub fn Pasted.station(self) -> Station {
  Station(@name, @units, @first, @days.map(((high, low, rain)) => Weather { high, low, rain }))
}

// What's kept gives back each of the sheet's readings, under its own day and measure, and no other.
pub proof fn station_has_the_sheet(name: Str, notation: Notation, sheet: Sheet, day: Day) {
  claim if Pasted(name, notation, sheet) returns kept {
    if kept.station() returns station {
      station.units == notation.units
        and station.highs.on(day) == sheet.on(day).high
        and station.lows.on(day) == sheet.on(day).low
        and station.rain.on(day) == sheet.on(day).rain
    }
  }
}

pub proof fn what_is_saved_is_loaded(kept: Pasted) {
  claim json.try_decode<Pasted>(json.encode(kept)) == kept
}
