// Checks all that's printed about spells against a plain model, which reads a strip of days.
import random
import ../rules/calendar { date_of }
import ../rules/examples { day }
import ../rules/spell_kinds { spells_at }
import ../rules/spells { Threshold }
import ../rules/station { Station, Weather }

// A strip has a letter for each day from 1 January 1970: x for a spell's day, o for any other, and
// ? for a missing one. An x only just meets the threshold, and an o only just misses it.
table weather_for(kind: SpellKind, letter: u8) -> Weather {
  :hot | 'x' => Weather { high: 300 }
  :hot | 'o' => Weather { high: 299 }
  :hot | _   => Weather { low: 300, rain: 0 }
  :dry | 'x' => Weather { rain: 9 }
  :dry | 'o' => Weather { rain: 10 }
  :dry | _   => Weather { high: 0, low: 0 }
}

fn search(kind: SpellKind, strip: Str) -> (Series, List<Span>) {
  station = Station("Test", :metric, 0, strip.bytes.map(letter => weather_for(kind, letter)))
  threshold: Threshold = if kind == :hot { :at_least(300) } else { :under(10) }
  (station.series(kind.measure), spells_at(station, kind, threshold))
}

fn told(strip: Str, date: Str) -> List<Text> {
  (series, spells) = search(:hot, strip)
  story = story_of(:hot, series, spells, Span.between(day(date), day(date)))
  [story.lead] + story.details
}

test "a tie is told beside the last longer spell, unless that one came after it" {
  expect told("oxxxxoxxxoxxxo", "1970-01-12") == [
    "3 hot days in a row, 11–13 Jan 1970",
    "The last longer one ended 6 days earlier, on 5 Jan 1970, after 4 days.",
    "It ties with 7–9 Jan 1970.",
  ]
  expect told("oxxxoxxxxoxxxo", "1970-01-12")[1..]
    == ["The last longer one ended 2 days earlier, on 9 Jan 1970, after 4 days."]
}

test "a spell at either end of the readings is at least so long" {
  expect told("xxxxo?oxxx", "1970-01-10") == [
    "At least 3 hot days in a row, 8–10 Jan 1970",
    "The last longer one ended 4 days earlier, on 4 Jan 1970, after at least 4 days.",
    "Readings are missing for 1 day in between.",
    "It was still going at the last reading.",
  ]
}

test "the time since the last spell comes with the gap that could hide another" {
  expect told("oxxxo????oo", "1970-01-11")[1..] == [
    "The last one ended 7 days earlier, on 4 Jan 1970, after 3 days.",
    "Readings are missing for 4 days in between.",
  ]
}

test "a time that's told with no warning is right, whatever the weather in the gaps" (seed: Int) {
  var rng = random.new(seed), strip = ""
  for _ in 0..rng.below(8) {
    strip.add(["o", "oxxxo", "oxxxxxo", "o????o", "o?o"][rng.below(5)])
  }

  strip.add(each("oooo", "oxxx"))
  date = "{date_of(strip.size - 1)}"
  said = told(strip, date)
  if said.any(it => it.contains(" earlier")) and not said.any(it => it.contains("missing")) {
    expect said[1] == told(strip.replace("?", "x"), date)[1]
  }
}

data PlainSpell { span: Span, days: Int, is_open: Bool }

fn PlainSpell.length(self) -> Text { "{if @is_open { "at least " } else { "" }}{@days} days" }

fn PlainSpell.ending(self, before: Int) -> Text {
  "ended {time_between(@span.last, before)} earlier, on {day_text(@span.last)}, after {@length()}."
}

fn plain_spells(strip: Str, shortest: Int) -> List<PlainSpell> {
  var spells = List<PlainSpell>(), days = 0, letter_before: u8 = '?'
  for at, letter in "{strip}?".bytes {
    if letter == 'x' {
      days += 1
      continue
    }

    if days >= shortest {
      span = Span { first: at - days, last: at - 1 }
      spells.push(PlainSpell { span, days, is_open: letter == '?' or letter_before == '?' })
    }

    days = 0
    letter_before = letter
  }

  spells
}

fn plain_story(name: Str, strip: Str, spells: [PlainSpell], selection: Span) -> Story {
  var story = Story { lead: "No {name} spell was recorded in these dates" }, longest = 0
  for at, spell in spells {
    if spell.span.last < selection.first {
      story.details = ["The last one {spell.ending(selection.first)}"]
      missing = strip.bytes[spell.span.last..selection.first].count(letter => letter == '?')
      if missing > 0 {
        story.details.push(
          "Readings are missing for {missing.with_noun("day", "days")} in between."
        )
      }
    } else if spell.span.first <= selection.last and spell.days >= longest {
      longest = spell.days
      story.lead = "{if spell.is_open { "At least " } else { "" }}{longest} {name} days in a row, {span_text(spell.span)}"
      story.details = plain_history(strip, spells[..at], spell)
    }
  }

  story
}

fn plain_history(strip: Str, earlier: [PlainSpell], spell: PlainSpell) -> List<Text> {
  var since = 0
  var sentences: List<Text> = [
    "No longer one had been recorded since the readings began, on 1 Jan 1970.",
  ]
  for other in earlier {
    if other.days > spell.days {
      sentences = ["The last longer one {other.ending(spell.span.first)}"]
      since = other.span.last
    } else if other.days == spell.days {
      sentences = [sentences[0], "It ties with {span_text(other.span)}."]
    }
  }

  missing = strip.bytes[since..spell.span.first].count(letter => letter == '?')
  if missing > 0 {
    sentences.push("Readings are missing for {missing.with_noun("day", "days")} in between.")
  }

  if spell.span.last == strip.size - 1 { sentences.push("It was still going at the last reading.") }
  sentences
}

test "every spell is placed, measured and told as the plain model has it" (
  seed: Int,
  kind: SpellKind,
) {
  shortest = if kind == :hot { 3 } else { 7 }

  // The runs have few lengths, so that ties are common.
  var rng = random.new(seed), strip = ""
  strip.add(["", "o", "?"][rng.below(3)])
  for _ in 0..=rng.below(8) {
    strip.add("x".repeat(shortest - 1 + rng.below(4)))
    for _ in 0..rng.below(4) {
      strip.add(if rng.chance(0.3) { "?" } else { "o" })
    }
  }

  (series, spells) = search(kind, strip)
  expected = plain_spells(strip, shortest)
  expect spells == expected.map(spell => spell.span)

  longest_first = expected.map(spell => spell.days).sorted().reversed()
  for spell in expected {
    at = longest_first.find(spell.days) else panic("every length is there")
    tied = if longest_first.get(at + 1) == spell.days { "tied " } else { "" }
    expect place_among(spells, spell.span) == "{tied}{ordinal(at + 1)}"
    expect length_text(series, spell.span) == spell.length()
  }

  for first in 0..strip.size {
    for length in [0, rng.below(strip.size - first)] {
      selection = Span { first, last: first + length }
      expect story_of(kind, series, spells, selection)
        == plain_story(kind.name, strip, expected, selection)
    }
  }
}
