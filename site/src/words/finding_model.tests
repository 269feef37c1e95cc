// Checks every sentence of an answer against a plain model, which sorts the years and reads off
// their places.
import random
import ../rules/examples { dates, day, only }
import ../rules/ranking { rank }
import ../rules/station { Measure, Station, Weather }
import ./finding { Finding, Leaning, Question, Rarity, answer }

// `figures` has the reading of 1 June in each year from 1901, in tenths. Other measures read 0.
fn ask(measure: Measure, figures: [Int?], normal: Int) -> List<Finding> {
  record = dates("1901-01-01", "{1900 + figures.size}-12-31")
  var days = List.filled(record.days(), Weather {})
  for at, figure in figures {
    days[day("{1901 + at}-06-01") - record.first] = match measure {
      :mean => Weather { high: figure.map(it => 2 * it), low: 0, rain: 0 }
      :high => Weather { high: figure, low: 0, rain: 0 }
      :low => Weather { high: 0, low: figure, rain: 0 }
      :rain => Weather { high: 0, low: 0, rain: figure }
    }
  }

  station = Station("Test", :metric, record.first, days)
  baseline = dates("1901-01-01", "1930-12-31")
  List.filled_by(figures.size, at => {
    selection = only("{1901 + at}-06-01")
    ranking = rank(station, measure, :usual, selection)
    answer(station, Question { selection, measure, normal, baseline }, ranking)
  })
}

fn amount(measure: Measure, tenths: Int) -> Text {
  number = (F64(tenths) / 10.0).to_fixed(1).replace("-", "−")
  "{number} {if measure == :rain { "mm" } else { "°C" }}"
}

fn nth(place: Int) -> Text {
  match place {
    1 => ""
    21 | 31 => "{place}st "
    2 | 22 => "{place}nd "
    3 | 23 => "{place}rd "
    else => "{place}th "
  }
}

fn named(years: [Int], noun: Str) -> Text {
  if years.size > 5 { return "{years.size} {noun}" }
  var text = "{years[0]}"
  for at in 1..years.size {
    text.add("{if at == years.size - 1 { " and" } else { "," }} {years[at]}")
  }

  text
}

table wording(measure: Measure) -> (Str, Str, Str) {
  :mean => ("was", "", "mean temperature")
  :high => ("had", " highs", "average high")
  :low  => ("had", " lows", "average low")
  :rain => ("was", "", "total rainfall")
}

table direction(is_rain: Bool, is_high: Bool) -> (Leaning, Str) {
  true  | true  => (:wet, "wett")
  true  | false => (:dry, "dri")
  false | true  => (:warm, "warm")
  false | false => (:cold, "cold")
}

fn plain_rarity(as_extreme: Int, years: Int) -> Rarity {
  if years < 10 { return :unknown }
  if as_extreme <= years / 20 { return :very_unusual }
  if as_extreme <= years / 10 { :unusual } else { :ordinary }
}

fn against_normal(measure: Measure, departure: Int) -> Text {
  if departure == 0 { return "the same as" }
  "which is {amount(measure, departure.abs())} {if departure > 0 { "above" } else { "below" }}"
}

fn plain_answer(measure: Measure, figures: [Int?], normal: Int, own_year: Int) -> Finding {
  own = figures[own_year - 1901] else return Finding {
    headline: "1 Jun {own_year} can’t be ranked",
    details: ["A reading is missing for that day."],
  }

  rising = figures.filter_map(figure => figure).sorted()
  below = rising.find(own) else panic("its own figure is there")
  above = rising.reversed().find(own) else panic("its own figure is there")
  is_high = above < below or (above == below and measure != :rain)
  (leaning, stem) = direction(measure == :rain, is_high)
  (verb, noun, name) = wording(measure)

  var tied = List<Int>(), left_out = List<Int>()
  var since = "No earlier year in the ranking was {stem}er."
  for at, figure in figures {
    year = 1901 + at
    if figure is none { left_out.push(year) }
    if figure is none and year < own_year {
      since = since.replace("These", "Among the ranked years, these")
    }

    if figure == own and year != own_year { tied.push(year) }
    if figure is some(other) and year < own_year and other != own and (other > own) == is_high {
      since = "These dates were last {stem}er in {year}, at {amount(measure, other)}."
    }
  }

  var details: List<Text> = [
    "The {name} was {amount(measure, own)}, {against_normal(measure, own - normal)} the 1901–1930 normal.",
  ]
  if not tied.is_empty() { details.push("That ties with {named(tied, "other years")}.") }
  if rising.size > 1 { details.push(since) }
  if not left_out.is_empty() {
    details.push("Missing days keep {named(left_out, "years")} out of the ranking.")
  }

  if rising.size == 1 {
    return Finding { headline: "1 Jun {own_year} has no other year to be ranked against", details }
  }

  ahead = if is_high { above } else { below }
  standing = "{if tied.is_empty() { verb } else { "tied for" }} the {nth(ahead + 1)}{stem}est{noun}"
  Finding {
    headline: "1 Jun {own_year} {standing} of {rising.size} years",
    details,
    rarity: plain_rarity(ahead + 1 + tied.size, rising.size),
    leaning,
  }
}

fn expect_plain_answers(measure: Measure, figures: [Int?]) {
  for at, found in ask(measure, figures, 1) {
    expect found == plain_answer(measure, figures, 1, 1901 + at)
  }
}

test "each year's answer is the plain model's" (seed: Int, measure: Measure) {
  var rng = random.new(seed), figures = List<Int?>()
  (values, gaps) = ([2, 8, 40, 300][rng.below(4)], [0.0, 0.1, 0.5][rng.below(3)])
  lowest = if measure == :rain { 0 } else { -values / 2 }
  for _ in 0..=rng.below(60) {
    figures.push(if rng.chance(gaps) { none } else { lowest + rng.below(values) })
  }

  expect_plain_answers(measure, figures)
}

test "so is every answer about four years, each of them low, middling, high or missing" {
  choices: List<Int?> = [0, 1, 2, none]
  expect_plain_answers(each(Measure.all), [
    each(choices),
    each(choices),
    each(choices),
    each(choices),
  ])
}

test "so is the rarity on either side of one in ten and one in twenty" {
  expect_plain_answers(:mean, List.filled_by(each(9, 10, 19, 20, 39, 40), at => some(at)))
}
