// Adds a table to the station that's kept.
import unicode
import ../rules/calendar { Day }
import ../rules/station { Weather }
import ../rules/units { Units }
import ./cells { Notation }
import ./columns { station_column_key }
import ./joining { is_fair, join }
import ./labels { Label }
import ./pasted { Pasted }
import ./sheet { Sheet }

pub type Mismatch = other_units(kept: Units) | other_station(kept: Label, offered: Label)

pub fn Mismatch.message(self) -> Text {
  match self {
    :other_units(kept) => "This station’s readings are in {kept.degrees} and {kept.depth}. Others can’t be added, since nothing is converted."
    :other_station(kept, offered) => "This table is from another station. Its “{unicode.trim(offered.column)}” column says “{unicode.trim(offered.station)}”, but the kept readings are from “{unicode.trim(kept.station)}”."
  }
}

pub spec fn are_told_apart(ones: [Label], others: [Label]) -> Bool {
  any one in ones {
    any other in others {
      station_column_key(one.column) == station_column_key(other.column)
        and unicode.name_key(one.station) != unicode.name_key(other.station)
    }
  }
}

// Nothing that was said of the station is forgotten, and nothing is made up.
spec fn has_both(all: [Label], kept: [Label], offered: [Label]) -> Bool {
  (every label in kept { all.has(label) })
    and (every label in offered {
      any known in all { known == label or known.agrees_with(label) }
    })
    and every label in all { kept.has(label) or offered.has(label) }
}

// Returns the station as it will be. `notation` is the sheet's.
pub fn add(kept: Pasted, sheet: Sheet, notation: Notation, prefers_new: Bool) -> Pasted
    fails Mismatch {
  claim fails
    == (notation.units != kept.notation.units or are_told_apart(kept.labels, sheet.labels))
  claim if succeeds {
    result.name == kept.name and result.notation.units == kept.notation.units
  }

  claim if succeeds { result.notation == notation }
  claim if succeeds {
    every day: Day {
      result.on(day) == join(kept.on(day), sheet.on(day), prefers_new)
    }
  }

  claim if succeeds {
    result.first == min(kept.first, sheet.first)
      and result.first + result.days.size
        == max(kept.first + kept.days.size, sheet.first + sheet.days.size)
  }

  claim if succeeds { has_both(result.labels, kept.labels, sheet.labels) }

  if notation.units != kept.notation.units { fail Mismatch.other_units(kept.notation.units) }
  for offered in sheet.labels {
    other = kept.labels.first_where(it => it.shares_column(offered) and not it.agrees_with(offered))
    if other is some(known) { fail Mismatch.other_station(known, offered) }
  }

  first = min(kept.first, sheet.first)
  end = max(kept.first + kept.days.size, sheet.first + sheet.days.size)
  days = List.filled_by(end - first, at => {
    offered = sheet.days.get(first + at - sheet.first) else Weather {}
    join(kept.on(first + at), offered, prefers_new)
  })

  labels = remember(kept.labels, sheet.labels)
  Pasted { ..kept, notation, first, days, labels }
}

fn remember(kept: [Label], offered: [Label]) -> List<Label> {
  claim has_both(result, kept, offered)

  var all: List<Label> = kept
  for label in offered {
    if not all.any(known => known.agrees_with(label)) { all.push(label) }
  }

  all
}

// This goes by the station that the page shows, before and after.
pub proof fn no_reading_is_lost_or_made_up(
  kept: Pasted,
  sheet: Sheet,
  notation: Notation,
  is_ticked: Bool,
  day: Day,
) {
  claim if add(kept, sheet, notation, is_ticked) returns joined {
    if kept.station() returns before {
      if joined.station() returns after {
        is_fair(after.highs.on(day), before.highs.on(day), sheet.on(day).high, is_ticked)
          and is_fair(after.lows.on(day), before.lows.on(day), sheet.on(day).low, is_ticked)
          and is_fair(after.rain.on(day), before.rain.on(day), sheet.on(day).rain, is_ticked)
      }
    }
  }
}

// A table that's told apart from the station or from an addition stays so. Since this holds at each
// addition, it holds after any number.
pub proof fn stations_stay_apart(
  kept: Pasted,
  sheet: Sheet,
  notation: Notation,
  is_ticked: Bool,
  other: Sheet,
) {
  claim if add(kept, sheet, notation, is_ticked) returns joined {
    are_told_apart(joined.labels, other.labels)
      == (are_told_apart(kept.labels, other.labels) or are_told_apart(sheet.labels, other.labels))
  }
}
