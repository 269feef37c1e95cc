// Which units a table names for a column. It's only tested.
import ./cells { Notation, read_cell }
import ./names {
  Term, has_any, has_only, plain_words, precipitation_words, rain_words, terms_in, words_in,
}

const celsius_words = "c oc degc tempc temperaturec celsius centigrade"
const fahrenheit_words = "f degf tempf temperaturef fahrenheit"
const millimeter_words = "mm millimeter millimeters millimetre millimetres"
const inch_words = "ins inch inches"

const metric_words = words_in("{celsius_words} {millimeter_words}")
const us_words = words_in("{fahrenheit_words} {inch_words}")

pub const degree_words = "{celsius_words} {fahrenheit_words}"
pub const depth_words = "{millimeter_words} {inch_words}"

// A heading is a column's name, or a cell between that and the first dated line. A note is a cell
// in any later line that has no date, such as a total.
pub type Setting = heading | note

// A cell may name several of these, as "0.1 mm" does. No notation is in centimeters, hundredths or
// thousandths, so those are unsupported.
data Named {
  metric: Bool = false,
  us: Bool = false,
  tenths: Bool = false,
  unsupported: Bool = false,
}

// Whether a cell shows that its column isn't written in this notation.
pub fn names_other_units(cell: Str, setting: Setting, notation: Notation) -> Bool {
  named = units_named(cell, setting)
  named.unsupported or match notation {
    :metric => named.us or named.tenths
    :us => named.metric or named.tenths
    :tenths => named.us or (named.metric and not named.tenths)
  }
}

fn units_named(cell: Str, setting: Setting) -> Named {
  text = cell.replace("℃", " c").replace("℉", " f")
  words = words_in(text)

  // Words count in a heading and in a note.
  var named = Named {
    metric: words.any(word => metric_words.has(word)),
    us: words.any(word => us_words.has(word)) or words.last() == "in" or has_in_before_slash(text),
    tenths: words.has("tenths"),
    unsupported: words.has("cm") or words.has("hundredths"),
  }

  // Signs and fractions count only in a heading. In a note, "0,1 mm" may be a total and "1/10" a
  // date.
  if setting == :heading and not is_figure(cell) {
    if has_sign_for_inches(text) { named.us = true }
    for term in terms_in(cell) {
      if term.text == "oF" { named.us = true }
      if divides_by(term, 10) { named.tenths = true }
      if divides_by(term, 100) or divides_by(term, 1000) { named.unsupported = true }
    }
  }

  // Beside any word or sign, "0.1" and "0.01" count in both, even as part of a longer number.
  if named != Named {} or not words.is_empty() {
    if text.contains("0.1") { named.tenths = true }
    if text.contains("0.01") { named.unsupported = true }
  }

  named
}

fn is_figure(cell: Str) -> Bool { read_cell(cell, :temperature, :metric) != :unreadable }

// It's true of "in/day", but not of "rain/day".
fn has_in_before_slash(text: Str) -> Bool {
  parts = text.split('/').list()
  parts[..parts.size - 1].any(part => part.ends_with("in") and words_in(part).last() == "in")
}

// The rain's heading gives inches by a mark, or by an "in" that punctuation closes off. An "in"
// that leads on to something is a plain word, as in "Rain in 24h" and "Rain in (mm)".
fn has_sign_for_inches(text: Str) -> Bool {
  known_words = "{precipitation_words} {rain_words} {depth_words} {plain_words} per"
  if not has_only(text, known_words) { return false }
  endings = if has_any(text, "{millimeter_words} tenths") { ")]}/" } else { ")]}/([\{,;" }
  has_inch_mark(text) or terms_in(text).any(term => {
    term.is_word("in") and (term.is_followed_by(endings) or term.after.starts_with(". "))
  })
}

// A quotation mark stands for inches if it has no partner, and doesn't open a word.
fn has_inch_mark(text: Str) -> Bool {
  plain = text.replace("\u{2033}", "\"").replace("''", "\"").replace("“", "\"").replace("”", "\"")
  plain.count("\"") % 2 == 1
    and not terms_in(plain).any(term => term.before.ends_with("\"") and not term.is_number())
}

// Whether this is a unit's tenth or its hundredth, say, as in "0,1 mm", "1/10 mm" or "mm/10".
fn divides_by(term: Term, parts: Int) -> Bool {
  term.number() == 1.0 / F64(parts)
    or term.text == "1/{parts}"
    or (term.text == "{parts}" and term.before.ends_with("/"))
}
