// The answer to "Is this unusual?", in sentences that a reporter could print.
import ../rules/calendar { Span }
import ../rules/ranking { LeftOut, Place, Ranked, Ranking }
import ../rules/station { Measure, Station }
import ../rules/units { Units }
import ./phrases { listed, ordinal, span_text, years_text }

const fewest_years_to_judge = 10
const most_years_to_name = 5

pub table Rarity | label: Str {
  very_unusual   | "Very unusual"
  unusual        | "Unusual"
  ordinary       | "Not unusual"
  unknown        | "Not enough readings to say"
}

pub type Leaning = warm | cold | wet | dry

pub data Finding {
  headline: Text,
  details: List<Text>,
  rarity: Rarity = :unknown,
  leaning: Leaning? = none,
}

// What's being asked. `normal` is the normal figure for the selected dates, over the `baseline`.
pub data Question { selection: Span, measure: Measure, normal: Int?, baseline: Span }

pub table leaning_of(measure: Measure, is_high: Bool) -> Leaning {
  :rain | true  => :wet
  :rain | false => :dry
  _     | true  => :warm
  _     | false => :cold
}

table comparative(leaning: Leaning) -> Str {
  :warm => "warmer"
  :cold => "colder"
  :wet  => "wetter"
  :dry  => "drier"
}

pub table superlative(leaning: Leaning) -> Str {
  :warm => "warmest"
  :cold => "coldest"
  :wet  => "wettest"
  :dry  => "driest"
}

table figure_name(measure: Measure) -> Str {
  :mean => "mean temperature"
  :high => "average high"
  :low  => "average low"
  :rain => "total rainfall"
}

pub fn answer(station: Station, question: Question, ranking: Ranking) -> Finding {
  spec years = ranking.ranked
  spec selected = years.first_where(year => year.run.span == question.selection)
  claim (result.rarity == :unknown) == (selected is none or years.size < 10)
  claim if selected is some(it) and years.size >= 10 {
    as_extreme = min(
      years.count(year => year.figure >= it.figure),
      years.count(year => year.figure <= it.figure),
    )
    (result.rarity == :very_unusual) == (as_extreme * 20 <= years.size)
      and (result.rarity == :ordinary) == (as_extreme * 10 > years.size)
  }

  claim if selected is some(it) and years.size > 1 {
    result.headline.starts_with("{span_text(question.selection)} tied for ")
      == (years.count(year => year.figure == it.figure) > 1)
  }

  // Dates aren't called wet unless some year was drier, nor cold unless some year was warmer.
  claim if selected is some(it) and result.leaning == :wet {
    years.any(year => year.figure < it.figure)
  }

  claim if selected is some(it) and result.leaning == :cold {
    years.any(year => year.figure > it.figure)
  }

  // No figure that rests on a gap is given without the gap's size.
  claim if selected is some(it) and it.missing > 0 {
    result.details.get(1)
      == "Readings are missing for {it.missing.with_commas()} of its {question.selection.days().with_commas()} days."
  }

  own = ranking.find(question.selection) else return too_patchy(station, question, ranking)
  var details: List<Text> = [figure_sentence(station.units, question, own.figure)]
  if own.missing > 0 {
    details.push(missing_sentence(own.missing, question.selection))
  }

  if ranking.ranked.size == 1 {
    headline = "{span_text(question.selection)} has no other year to be ranked against"
    return Finding { headline, details: details + left_out_sentences(ranking, question.selection) }
  }

  place = ranking.place_of(own.figure)
  if place.is_tied() { details.push(tie_sentence(ranking, own)) }
  details.push(since_sentence(station.units, question.measure, ranking, own))
  details += left_out_sentences(ranking, question.selection)
  leaning = leaning_of(question.measure, place.is_nearer_top(question.measure))
  if leaning == :wet { details += wetter_anyway_sentences(station, ranking, own) }
  Finding {
    headline: headline_of(question, place, ranking.ranked.size),
    details,
    rarity: rarity_of(place, ranking.ranked.size),
    leaning,
  }
}

fn too_patchy(station: Station, question: Question, ranking: Ranking) -> Finding {
  tally = station.series(question.measure).tally(question.selection)
  var details: List<Text> = [
    if question.selection.days() == 1 {
      "A reading is missing for that day."
    } else {
      missing_sentence(tally.missing, question.selection)
    },
  ]
  if question.measure == :rain and tally.sum > 0 {
    details.push("At least {station.units.show(:rain, tally.sum)} fell.")
    beaten = ranking.ranked.count(year => year.figure < tally.sum)
    if beaten > 0 {
      details.push(
        "That alone beats {beaten} of the {ranking.ranked.size} {runs_noun(question.selection)} that are ranked."
      )
    }
  }

  Finding { headline: "{span_text(question.selection)} can’t be ranked", details }
}

// Returns words such as "3rd warmest" or "driest".
pub fn place_text(measure: Measure, place: Place) -> Text {
  word = superlative(leaning_of(measure, place.is_nearer_top(measure)))
  if place.from_nearer_end() == 1 { word } else { "{ordinal(place.from_nearer_end())} {word}" }
}

fn headline_of(question: Question, place: Place, years: Int) -> Text {
  claim result.starts_with("{span_text(question.selection)} tied for ") == (place.sharing > 1)

  (verb, noun) = match question.measure {
    :high => ("had", " highs")
    :low => ("had", " lows")
    :mean | :rain => ("was", "")
  }

  standing =
    "{if place.is_tied() { "tied for" } else { verb }} the {place_text(question.measure, place)}"
  rivals = if question.selection.days() > 366 { "overlapping periods" } else { "years" }
  "{span_text(question.selection)} {standing}{noun} of {years} {rivals}"
}

// The years that tie count too, since a dry day that ties with sixty others is nothing special.
fn rarity_of(place: Place, years: Int) -> Rarity {
  as_extreme = place.from_nearer_end() - 1 + place.sharing
  if years < fewest_years_to_judge { return :unknown }
  if as_extreme * 20 <= years { return :very_unusual }
  if as_extreme * 10 <= years { :unusual } else { :ordinary }
}

fn figure_sentence(units: Units, question: Question, figure: Int) -> Text {
  quantity = question.measure.quantity
  opening = "The {figure_name(question.measure)} was {units.show(quantity, figure)}"
  normal = question.normal else return "{opening}."
  the_normal = "the {years_text(question.baseline)} normal"
  if figure == normal { return "{opening}, the same as {the_normal}." }
  side = if figure > normal { "above" } else { "below" }
  "{opening}, which is {units.show(quantity, (figure - normal).abs())} {side} {the_normal}."
}

fn missing_sentence(missing: Int, selection: Span) -> Text {
  "Readings are missing for {missing.with_commas()} of its {selection.days().with_commas()} days."
}

fn tie_sentence(ranking: Ranking, own: Ranked) -> Text {
  others = ranking.ranked.filter(year => year.figure == own.figure and year != own)
  if others.size > most_years_to_name {
    return "That ties with {others.size} other {runs_noun(own.run.span)}."
  }

  "That ties with {listed(others.map(year => years_text(year.run.span)))}."
}

fn since_sentence(units: Units, measure: Measure, ranking: Ranking, own: Ranked) -> Text {
  is_high = ranking.place_of(own.figure).is_nearer_top(measure)
  word = comparative(leaning_of(measure, is_high))
  rival = ranking.last_beyond(own, is_high) else return "No earlier year in the ranking was {word}."

  // A year that's been left out since then might be the true answer.
  is_sure = not ranking.left_out.any(year => rival.run.year < year.run.year < own.run.year)
  subject = if is_sure {
    "These dates"
  } else {
    "Among the ranked {runs_noun(own.run.span)}, these dates"
  }

  "{subject} were last {word} in {years_text(rival.run.span)}, at {units.show(measure.quantity, rival.figure)}."
}

fn left_out_sentences(ranking: Ranking, selection: Span) -> List<Text> {
  if ranking.left_out.is_empty() { return [] }
  ["Missing days keep {named(ranking.left_out, selection)} out of the ranking."]
}

// A gap can only hide more rain, so these years were wetter for certain.
fn wetter_anyway_sentences(station: Station, ranking: Ranking, own: Ranked) -> List<Text> {
  wetter = ranking.left_out.filter(year => station.rain.tally(year.run.span).sum > own.figure)
  if wetter.is_empty() { return [] }
  ["Even with days missing, {named(wetter, own.run.span)} had more rain."]
}

fn named(years: [LeftOut], selection: Span) -> Text {
  if years.size > most_years_to_name { return "{years.size} {runs_noun(selection)}" }
  listed(years.map(year => years_text(year.run.span)))
}

fn runs_noun(selection: Span) -> Text {
  if selection.days() > 366 { "periods" } else { "years" }
}
