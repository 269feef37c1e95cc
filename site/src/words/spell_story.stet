// What there is to say about the spells around some dates.
import ../rules/calendar { Span }
import ../rules/series { Series }
import ../rules/spell_kinds { SpellKind }
import ../rules/spells { are_in_order, last_longer, last_tie, may_be_longer }
import ./phrases { day_text, days_text, ordinal, span_text, time_between }

pub data Story { lead: Text, details: List<Text> = [] }

// It's about the longest spell that touches the selection, or else the last one before it.
pub fn story_of(kind: SpellKind, series: Series, spells: [Span], selection: Span) -> Story {
  touching = spells.filter(spell => spell.overlaps(selection))
  if touching.max_by(spell => (spell.days(), spell.first)) is some(spell) {
    at_least = if may_be_longer(series, spell) { "At least " } else { "" }
    lead = "{at_least}{spell.days()} {kind.name} days in a row, {span_text(spell)}"
    return Story { lead, details: history(series, spells, spell) }
  }

  none_found = "No {kind.name} spell was recorded in these dates"
  previous = spells.last_where(spell => spell.last < selection.first)
    else return Story { lead: none_found }
  var details: List<Text> = ["The last one {ending(series, previous, selection)}"]
  details += gap_sentences(series, Span.between(previous.last, selection.first - 1))
  Story { lead: none_found, details }
}

fn ending(series: Series, spell: Span, later: Span) -> Text {
  "ended {time_between(spell.last, later.first)} earlier, on {day_text(spell.last)}, after {length_text(series, spell)}."
}

fn history(series: Series, spells: [Span], spell: Span) -> List<Text> {
  longer = last_longer(spells, spell)
  var sentences: List<Text> = [
    match longer {
      some(found) => "The last longer one {ending(series, found, spell)}"
      none =>
        "No longer one had been recorded since the readings began, on {day_text(series.first)}."
    },
  ]
  if last_tie(spells, spell) is some(tie) { sentences.push("It ties with {span_text(tie)}.") }
  sentences += gap_sentences(series, Span.between(longer?.last else series.first, spell.first))
  if spell.last == series.first + series.readings.size - 1 {
    sentences.push("It was still going at the last reading.")
  }

  sentences
}

// A gap could hide another spell, so the reader is told of any.
fn gap_sentences(series: Series, between: Span) -> List<Text> {
  missing = series.tally(between).missing
  if missing == 0 { return [] }
  ["Readings are missing for {days_text(missing)} in between."]
}

pub fn length_text(series: Series, spell: Span) -> Text {
  claim result.starts_with("at least ")
    == (series.on(spell.first - 1) is none or series.on(spell.last + 1) is none)

  "{if may_be_longer(series, spell) { "at least " } else { "" }}{days_text(spell.days())}"
}

pub fn place_among(spells: [Span], spell: Span) -> Text {
  claim if are_in_order(spells) and spells.has(spell) {
    result.starts_with("tied ")
      == any other in spells { other != spell and other.days() == spell.days() }
  }

  place = ordinal(1 + spells.count(other => other.days() > spell.days()))
  if spells.count(other => other.days() == spell.days()) > 1 { "tied {place}" } else { place }
}
