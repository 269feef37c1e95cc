// Joins a table's readings for one date to those that the station has.
import ../rules/station { Weather }

// A kept reading stands, unless the table has one and its readings are preferred.
spec fn is_chosen(chosen: Int?, kept: Int?, offered: Int?, prefers_new: Bool) -> Bool {
  if offered is none or (kept is not none and not prefers_new) {
    chosen == kept
  } else {
    chosen == offered
  }
}

spec fn is_crossed(high: Int?, low: Int?) -> Bool {
  high is some(top) and low is some(bottom) and bottom > top
}

// Whether a reading may become `after`. It's never lost or made up, and only changed if asked.
pub spec fn is_fair(after: Int?, kept: Int?, offered: Int?, prefers_new: Bool) -> Bool {
  (after == kept or after == offered)
    and if kept is not none { after is not none and (after == kept or prefers_new) }
}

pub fn join(kept: Weather, offered: Weather, prefers_new: Bool) -> Weather {
  claim is_chosen(result.rain, kept.rain, offered.rain, prefers_new)
  claim if would_cross(kept, offered, prefers_new) {
    result.high == kept.high and result.low == kept.low
  } else {
    is_chosen(result.high, kept.high, offered.high, prefers_new)
      and is_chosen(result.low, kept.low, offered.low, prefers_new)
  }

  claim if is_crossed(result.high, result.low) { is_crossed(kept.high, kept.low) }

  mixed = mix(kept, offered, prefers_new)
  if has_low_above_high(mixed) { Weather { ..kept, rain: mixed.rain } } else { mixed }
}

// Whether joining each reading by itself would put the date's low above its high.
pub fn would_cross(kept: Weather, offered: Weather, prefers_new: Bool) -> Bool {
  claim every high: Int? {
    every low: Int? {
      if is_chosen(high, kept.high, offered.high, prefers_new)
          and is_chosen(low, kept.low, offered.low, prefers_new) {
        result == is_crossed(high, low)
      }
    }
  }

  has_low_above_high(mix(kept, offered, prefers_new))
}

fn mix(kept: Weather, offered: Weather, prefers_new: Bool) -> Weather {
  if prefers_new { filled_from(offered, kept) } else { filled_from(kept, offered) }
}

fn filled_from(weather: Weather, spare: Weather) -> Weather {
  Weather {
    high: weather.high else spare.high,
    low: weather.low else spare.low,
    rain: weather.rain else spare.rain,
  }
}

fn has_low_above_high(weather: Weather) -> Bool {
  weather.high is some(high) and weather.low is some(low) and high < low
}
