// Answers "When did it last rain?" for one date.
import ../rules/calendar { Day }
import ../rules/dryness { WetDay, dry_days_by, last_wet_day }
import ../rules/station { Station }
import ./phrases { day_text, days_text }

pub fn dryness_line(station: Station, last: Day) -> Text {
  wet = last_wet_day(station, last)
  days = dry_days_by(station, last)

  // The count stopped at this day, so it's wet, missing or before the record.
  stop = last - days
  opening = "By {day_text(last)} it had been dry for"
  if wet is some(found) and found.day == stop {
    rain = station.units.show(:rain, found.rain)
    if days == 0 { return "{day_text(last)} was wet, with {rain}." }
    return "{opening} {days_text(days)}, since {rain} fell on {day_text(stop)}."
  }

  if days == 0 {
    return "There’s no rain reading for {day_text(last)}.{last_recorded(station, wet)}"
  }

  if stop < station.span.first {
    return "{opening} at least {days_text(days)}, since the readings began on {day_text(station.span.first)}."
  }

  "{opening} at least {days_text(days)}, since a missing reading on {day_text(stop)}.{last_recorded(station, wet)}"
}

// It says "recorded", since it may have rained in the gap.
fn last_recorded(station: Station, wet: WetDay?) -> Text {
  found = wet else return ""
  " The last recorded wet day was {day_text(found.day)}, with {station.units.show(:rain, found.rain)}."
}
