import random
import ../rules/examples { day }
import ../rules/series { Reading }
import ../rules/station { Weather }
import ../rules/units { Units }

const first = day("2026-06-30")

fn gauge(readings: [Reading?], units: Units = :metric) -> Station {
  Station("Test", units, first, readings.map(rain => Weather { high: 200, rain }))
}

fn line_after(readings: [Reading?]) -> Text {
  dryness_line(gauge(readings), first + readings.size - 1)
}

expect line_after([50]) == "30 Jun 2026 was wet, with 5.0 mm."

expect line_after([70, 50, 9])
  == "By 2 Jul 2026 it had been dry for 1 day, since 5.0 mm fell on 1 Jul 2026."

expect line_after([0])
  == "By 30 Jun 2026 it had been dry for at least 1 day, since the readings began on 30 Jun 2026."

test "the count stops at the latest gap, and the wet day before it is only the last recorded" {
  expect line_after([50, none, 0, none, 0, 0])
    == "By 5 Jul 2026 it had been dry for at least 2 days, since a missing reading on 3 Jul 2026. The last recorded wet day was 30 Jun 2026, with 5.0 mm."
}

test "a date with no rain reading isn't called dry" {
  expect line_after([50, 0, none])
    == "There’s no rain reading for 2 Jul 2026. The last recorded wet day was 30 Jun 2026, with 5.0 mm."
  expect line_after([none, none]) == "There’s no rain reading for 1 Jul 2026."
}

test "days before the first rain reading aren't counted" {
  expect line_after([none, 0])
    == "By 1 Jul 2026 it had been dry for at least 1 day, since a missing reading on 30 Jun 2026."
}

test "a gap before the latest wet day makes no difference" {
  expect line_after([none, 50, 0]) == line_after([0, 50, 0])
}

// This plain model goes forward through the days, so it never sees a later reading.
fn plain_lines(readings: [Reading?], units: Units) -> List<Text> {
  var lines = List<Text>(), count = 0, hedge = "at least ", recorded = ""
  var since = "the readings began on 30 Jun 2026."
  for at, reading in readings {
    date = day_text(first + at)
    match reading {
      none => {
        lines.push("There’s no rain reading for {date}.{recorded}")
        (count, hedge, since) = (0, "at least ", "a missing reading on {date}.{recorded}")
      }
      some(rain) if rain >= (if units == :us { 4 } else { 10 }) => {
        amount = units.show(:rain, rain)
        lines.push("{date} was wet, with {amount}.")
        (count, hedge, since) = (0, "", "{amount} fell on {date}.")
        recorded = " The last recorded wet day was {date}, with {amount}."
      }
      else => {
        count += 1
        length = if count == 1 { "1 day" } else { "{count} days" }
        lines.push("By {date} it had been dry for {hedge}{length}, since {since}")
      }
    }
  }

  lines
}

test "each date's line is as the plain model has it" (seed: Int, units: Units) {
  var rng = random.new(seed), readings = List<Reading?>()
  for _ in 0..=rng.below(30) {
    choices: List<Reading?> = [none, 0, 0, 0, 3, 4, 9, 10, rng.below(2000)]
    readings.push(choices[rng.below(choices.size)])
  }

  station = gauge(readings, units: units)
  expect List.filled_by(readings.size, at => dryness_line(station, first + at))
    == plain_lines(readings, units)
}
