// Answers "When did it last rain?" for one date.
import ../rules/calendar { Day }
import ../rules/dryness { WetDay, dry_days_by, is_dry, is_wet, last_wet_day }
import ../rules/station { Station }
import ./phrases { day_text, days_text }

pub fn dryness_line(station: Station, last: Day) -> Text {
  claim if is_wet(station, last) and station.rain.on(last) is some(rain) {
    result == "{day_text(last)} was wet, with {station.units.show(:rain, rain)}."
  }

  claim every day: Day {
    if day < last
        and is_wet(station, day)
        and station.rain.on(day) is some(rain)
        and every later in day + 1..=last { is_dry(station, later) } {
      result
        == "By {day_text(last)} it had been dry for {days_text(last - day)}, since {station.units.show(:rain, rain)} fell on {day_text(day)}."
    }
  }

  // If the dry days reach back to a gap, or to the record's start, no exact length is given.
  claim every gap: Day {
    if gap < last
        and station.rain.on(gap) is none
        and every later in gap + 1..=last { is_dry(station, later) } {
      result.starts_with(
        "By {day_text(last)} it had been dry for at least {days_text(last - gap)}, since "
      )
    }
  }

  claim if station.rain.on(last) is none {
    result.starts_with("There’s no rain reading for {day_text(last)}.")
  }

  // A gap doesn't hide the latest wet day.
  claim every day: Day {
    if is_wet(station, day)
        and station.rain.on(day) is some(rain)
        and (every later in day + 1..=last { not is_wet(station, later) })
        and any later in day + 1..=last { station.rain.on(later) is none } {
      result.ends_with(
        " The last recorded wet day was {day_text(day)}, with {station.units.show(:rain, rain)}."
      )
    }
  }

  wet = last_wet_day(station, last)
  days = dry_days_by(station, last)

  // The count stopped at this day, so it's wet, missing or before the record.
  stop = last - days
  opening = "By {day_text(last)} it had been dry for"
  if wet is some(found) and found.day == stop {
    rain = station.units.show(:rain, found.rain)
    if days == 0 { return "{day_text(last)} was wet, with {rain}." }
    return "{opening} {days_text(days)}, since {rain} fell on {day_text(stop)}."
  }

  if days == 0 {
    return "There’s no rain reading for {day_text(last)}.{last_recorded(station, wet)}"
  }

  if stop < station.span.first {
    return "{opening} at least {days_text(days)}, since the readings began on {day_text(station.span.first)}."
  }

  "{opening} at least {days_text(days)}, since a missing reading on {day_text(stop)}.{last_recorded(station, wet)}"
}

// It says "recorded", since it may have rained in the gap.
fn last_recorded(station: Station, wet: WetDay?) -> Text {
  found = wet else return ""
  " The last recorded wet day was {day_text(found.day)}, with {station.units.show(:rain, found.rain)}."
}

pub proof fn later_readings_change_nothing(one: Station, other: Station, last: Day) {
  require one.units == other.units and one.span.first == other.span.first
  require every day: Int { day > last or one.rain.on(day) == other.rain.on(day) }
  claim if dryness_line(one, last) returns line and dryness_line(other, last) returns other_line {
    line == other_line
  }
}
