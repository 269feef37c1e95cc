import random
import ../rules/examples { dates, mild, mild_station, only }
import ../rules/ranking { Tolerance, rank }
import ../rules/station { Weather }

fn ask(date: Str, measure: Measure, normal: Int?) -> Finding {
  record = dates("2001-01-01", "2021-12-31")
  station = mild_station(record, [
    (only("2003-06-01"), Weather { ..mild, high: 400 }),
    (only("2005-06-01"), Weather { ..mild, high: 360 }),
    (only("2008-06-01"), Weather {}),
    (only("2010-06-01"), Weather { ..mild, high: 300 }),
    (only("2012-06-01"), Weather { ..mild, high: 300, rain: 0 }),
    (only("2020-06-01"), Weather { high: 500, low: 50, rain: 5 }),
  ])
  question = Question { selection: only(date), measure, normal, baseline: record }
  answer(station, question, rank(station, measure, :usual, question.selection))
}

test "a tie is called a tie, and the last warmer year is an earlier one" {
  finding = ask("2012-06-01", :mean, 155)
  expect finding.headline == "1 Jun 2012 tied for the 4th warmest of 20 years"
  expect finding.rarity == :ordinary
  expect finding.details == [
    "The mean temperature was 20.0 °C, which is 4.5 °C above the 2001–2021 normal.",
    "That ties with 2010.",
    "Among the ranked years, these dates were last warmer in 2005, at 23.0 °C.",
    "Missing days keep 2008 out of the ranking.",
  ]
}

test "a place is told from its nearer end" {
  driest = ask("2012-06-01", :rain, 20)
  expect driest.headline == "1 Jun 2012 was the driest of 20 years"
    and driest.rarity == :very_unusual
  expect driest.details[0]
    == "The total rainfall was 0.0 mm, which is 2.0 mm below the 2001–2021 normal."
  expect driest.details[1] == "No earlier year in the ranking was drier."
  expect ask("2020-06-01", :rain, none).rarity == :unusual
  expect ask("2020-06-01", :low, none).headline == "1 Jun 2020 had the coldest lows of 20 years"
}

test "a first place that most years share isn't unusual" {
  finding = ask("2021-06-01", :rain, 20)
  expect finding.headline == "1 Jun 2021 tied for the wettest of 20 years"
    and finding.rarity == :ordinary
  expect finding.details[1] == "That ties with 17 other years."
}

expect ask("2008-06-01", :rain, 20).headline == "1 Jun 2008 can’t be ranked"

fn ask_about_rain(selection: Span) -> Finding {
  record = dates("2001-01-01", "2004-12-31")
  desert = mild_station(record, [
    (record, Weather { rain: 0 }),
    (only("2001-06-01"), Weather { rain: 900 }),
    (only("2004-06-01"), Weather { rain: 50 }),
    (only("2004-06-02"), Weather {}),
  ])
  question = Question { selection, measure: :rain, normal: none, baseline: record }
  answer(desert, question, rank(desert, :rain, :usual, selection))
}

test "dates on which it never rains aren't called the wettest" {
  expect ask_about_rain(only("2004-03-01")).headline == "1 Mar 2004 tied for the driest of 4 years"
}

test "rain with a gap isn't ranked, but what was measured is a floor" {
  expect ask_about_rain(dates("2004-06-01", "2004-06-30")).details[1..]
    == ["At least 5.0 mm fell.", "That alone beats 2 of the 3 years that are ranked."]
}

test "runs of more than a year are said to overlap" {
  expect ask_about_rain(dates("2001-01-01", "2002-12-31")).headline
    == "2001–2002 was the wettest of 2 overlapping periods"
}

test "a year that was wetter in spite of a gap isn't passed over" {
  record = dates("2001-01-01", "2006-12-31")
  station = mild_station(record, [
    (only("2001-06-01"), Weather { rain: 300 }),
    (only("2004-06-01"), Weather { rain: 900 }),
    (only("2004-06-02"), Weather {}),
    (only("2006-06-01"), Weather { rain: 200 }),
  ])
  selection = dates("2006-06-01", "2006-06-30")
  question = Question { selection, measure: :rain, normal: none, baseline: record }
  expect answer(station, question, rank(station, :rain, :usual, selection)).details[1..] == [
    "Among the ranked years, these dates were last wetter in 2001, at 88.0 mm.",
    "Missing days keep 2004 out of the ranking.",
    "Even with days missing, 2004 had more rain.",
  ]
}

// Each year from 2001 has a reading on 1 June, and then a 0 or, if it has a gap, nothing.
fn ask_about_last_year(measure: Measure, readings: [Int], gaps: [Int]) -> Finding {
  last_year = 2000 + readings.size
  record = dates("2001-01-01", "{last_year}-12-31")
  var changes = List<(Span, Weather)>()
  for at, reading in readings {
    changes.push(
      (only("{2001 + at}-06-01"), Weather { high: reading, low: reading, rain: reading })
    )
    second: Int? = if gaps.has(at) { none } else { 0 }
    changes.push((only("{2001 + at}-06-02"), Weather { high: second, low: second, rain: second }))
  }

  station = mild_station(record, changes)
  selection = dates("{last_year}-06-01", "{last_year}-06-02")
  question = Question { selection, measure, normal: none, baseline: record }
  answer(station, question, rank(station, measure, :usual, selection))
}

test "what's said of other years is true of those that are left out too" (
  seed: Int,
  measure: Measure,
) {
  var rng = random.new(seed)
  readings = List.filled_by(12, _ => 10 * rng.below(20))
  gaps = List.filled_by(rng.below(4), _ => rng.below(11))
  found = ask_about_last_year(measure, readings, gaps)
  sign = if found.leaning == :warm or found.leaning == :wet { 1 } else { -1 }
  if found.details.first_where(it => it.starts_with("These dates were last")) is some(said) {
    latest = readings.find_last_where(it => sign * it > sign * readings[11]) else panic("one was")
    expect said.contains(" in {2001 + latest},")
  }

  // A place among the wettest comes with each year that's known to beat it, and with no other.
  for at in gaps {
    expect found.details.any(it => it.contains("{2001 + at}") and it.contains("more rain"))
      == (found.leaning == :wet and readings[at] > readings[11])
  }
}

test "an answer counts the missing days of its own dates and measure, if there are any" (
  seed: Int,
  measure: Measure,
  tolerance: Tolerance,
) {
  var rng = random.new(seed), changes = List<(Span, Weather)>(), missing = 0
  record = dates("2001-01-01", "{2001 + rng.below(3)}-12-31")
  selection = Span { first: record.first + 5, last: record.first + 6 + rng.below(90) }
  for day in record.first..=selection.last + 5 {
    (no_high, no_low, no_rain) = (rng.chance(0.04), rng.chance(0.04), rng.chance(0.02))
    changes.push(
      (
        Span.between(day, day),
        Weather {
          high: if no_high { none } else { 200 },
          low: if no_low { none } else { 100 },
          rain: if no_rain { none } else { 20 },
        },
      )
    )
    if selection.has(day) and [no_high or no_low, no_high, no_low, no_rain][Int(measure)] {
      missing += 1
    }
  }

  station = mild_station(record, changes)
  question = Question { selection, measure, normal: none, baseline: record }
  said = answer(station, question, rank(station, measure, tolerance, selection)).details
  expect said.filter(it => it.contains("missing for")).join(" ")
    == if missing == 0 {
      ""
    } else {
      "Readings are missing for {missing} of its {selection.days()} days."
    }
}

fn ask_about_mild_years(selection: Span) -> Finding {
  record = dates("2001-01-01", "2020-12-31")
  station = mild_station(record, [])
  question = Question { selection, measure: :mean, normal: none, baseline: record }
  answer(station, question, rank(station, :mean, :usual, selection))
}

test "twenty years of readings don't have 38 years left out" {
  expect ask_about_mild_years(dates("2001-01-01", "2020-12-31")).details[1]
    == "Missing days keep 38 periods out of the ranking."
}

test "an answer counts years, or else periods if its dates are longer than that" (length: u16) {
  first = examples.day("2001-01-01")
  days = each(366, 367, 1 + Int(length) % 7000)
  found = ask_about_mild_years(Span { first, last: first + days - 1 })
  said = "{found.headline} {found.details.join(" ")}"
  expect said.contains(" years") == (days <= 366) and said.contains(" periods") == (days > 366)
}
