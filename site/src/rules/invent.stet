// Makes up a century of weather for an inland town. It has seasons, weather that lingers, a slow
// warming, and the gaps that a real station has.
import math { tau }
import random { Rng }
import ./calendar { Day, date_of, whole_years }
import ./station { Station, Temperature, Weather }
import ./units { Units }

pub const century = whole_years(1927, 2026) else panic("those are years")

const towns = ["Alder Crossing", "Marrow Falls", "Kestrel Ridge", "Pellam Mills", "Tansy Hollow"]

// How far the weather is from usual. `days` fades within a week, and the others over a month or
// two.
type Drift { days: F64 = 0.0, season: F64 = 0.0, wetness: F64 = 0.0, was_wet: Bool = false }

// The name says that it's invented, so that a figure can't be quoted without that.
pub fn town(seed: Int) -> Text { "{towns[seed.floor_mod(towns.size)]} (invented)" }

// A seed gives the same weather in either units, as two sets of instruments would read it.
pub fn invent(seed: Int, units: Units) -> Station {
  var rng = random.new(seed), drift = Drift {}, days = List<Weather>()
  for day in century.first..=century.last { days.push(drift.next_weather(day, units, edit rng)) }
  lose_readings(edit days, edit rng)
  Station(town(seed), units, century.first, days)
}

fn Drift.next_weather(edit self, day: Day, units: Units, edit rng: Rng) -> Weather {
  // This is 1 in late July, and -1 in late January.
  summer = (tau * F64(date_of(day).day_of_year() - 202) / 365.25).cos()
  @days = 0.72 * @days + (1.9 - 0.35 * summer) * rng.normal()
  @season = 0.975 * @season + 0.16 * rng.normal()
  @wetness = 0.97 * @wetness + 0.24 * rng.normal()

  @was_wet = rng.chance((if @was_wet { 0.55 } else { 0.24 }) + 0.09 * @wetness - 0.05 * summer)
  rain = if @was_wet {
    0.1 + (4.4 + 1.2 * summer) * (-(1.0 - rng.float()).ln()).pow(1.2)
  } else {
    0.0
  }

  mean = 10.0 + 10.5 * summer + warming(day) + @days + @season - 0.5 * summer * @wetness

  // Clouds keep the day cool and the night warm.
  half_range = max(0.5, (if @was_wet { 3.2 } else { 5.2 }) + 1.2 * summer + 0.8 * rng.normal())
  Weather {
    high: read_thermometer(mean + half_range, units),
    low: read_thermometer(mean - half_range, units),
    rain: (if units == :us { rain / 0.254 } else { rain * 10.0 }).round().to_int_clamped(0, 9999),
  }
}

// It's in degrees Celsius, and most of it comes late.
fn warming(day: Day) -> F64 {
  1.9 * (F64(day - century.first) / F64(century.days())).powi(3)
}

fn read_thermometer(celsius: F64, units: Units) -> Temperature {
  degrees = if units == :us { celsius * 1.8 + 32.0 } else { celsius }
  (degrees * 10.0).round().to_int_clamped(-1400, 1400)
}

// The last two years are spared, so that the page opens on dates that can be ranked.
fn lose_readings(edit days: List<Weather>, edit rng: Rng) {
  at_risk = days.size - 730
  for length in [210, 75, 40, 21, 12, 9, 6, 5] {
    start = rng.below(at_risk - length)
    days[start..start + length].fill(Weather {})
  }

  for _ in 0..5 {
    days[rng.below(at_risk)] = Weather {}
    days[rng.below(at_risk)].rain = none
  }
}
