// Reads a column's name: its words, its numbers and marks, and whether it's about one day. Its
// units are in unit_names.stet. It's only tested.

// These say which reading a column has.
pub const high_words = "high highs tmax tx max maximum maxt maxtemp tempmax maxtemperature"
pub const low_words = "low lows tmin tn min minimum mint mintemp tempmin mintemperature"
pub const precipitation_words = "prcp precip precipitation pcpn rr"

// These may go with any reading, a temperature and rain. "Température" falls into two, at its
// accent.
pub const plain_words = "of in daily day h hr hour observed obs tenths whole"
pub const temperature_words = "t temp temps temperature temperatures temperatur temperatura rature m air outdoor outside daytime night overnight deg degree degrees"
pub const rain_words = "rain rainfall total sum amount amt gauge"

pub fn has_only(name: Str, words: Str) -> Bool {
  allowed = words_in(words)
  words_in(name).all(word => allowed.has(word))
}

pub fn has_any(name: Str, words: Str) -> Bool {
  wanted = words_in(words)
  words_in(name).any(word => wanted.has(word))
}

pub fn words_in(name: Str) -> List<Text> {
  spaced = name.lower_ascii().bytes.map(byte => if byte is 'a'..='z' { byte } else { ' ' })
  spaced.words().list().map(word => word.utf8_lossy())
}

// A term is a word or a number, such as "mm", "0,1" or "1/10", with the marks on either side of it.
pub data Term { text: Text, before: Text, after: Text }

pub fn terms_in(name: Str) -> List<Term> {
  plain = name.replace("⅒", "1/10").replace("½", "1/2").replace(" / ", "/")

  // The slash in "0.1/24h" means "per", and makes no fraction.
  bytes = plain.replace("/24", "/ 24").into_bytes()
  var places = List<(Int, Int)>(), at = 0
  while at < bytes.size {
    end = end_of_term(bytes, at)
    if end > at { places.push((at, end)) }
    at = max(end, at + 1)
  }

  List.filled_by(places.size, index => {
    (start, end) = places[index]
    Term {
      text: bytes[start..end].utf8_lossy(),
      before: bytes[(places.get(index - 1)?.1 else 0)..start].utf8_lossy(),
      after: bytes[end..(places.get(index + 1)?.0 else bytes.size)].utf8_lossy(),
    }
  })
}

const letters = ascii_set_where(byte => byte is 'a'..='z' | 'A'..='Z')
const digits = ascii_set("0123456789")

// It's `start` if no term begins there. A number may begin with its point, but not in "Rain.1".
fn end_of_term(bytes: [u8], start: Int) -> Int {
  if letters.has(bytes[start]) { return bytes.skip(start, letters) }
  has_bare_point = bytes[start] == '.' and (start == 0 or bytes[start - 1] is ' ' | '(' | '[' | '{')
  var end = bytes.skip(start, digits)
  if end == start and not has_bare_point { return start }
  while end + 1 < bytes.size
      and bytes[end] is '.' | ',' | '/' | ':'
      and digits.has(bytes[end + 1]) {
    end = bytes.skip(end + 1, digits)
  }

  end
}

pub fn Term.is_word(self, word: Str) -> Bool { @text.equals_no_case_ascii(word) }

pub fn Term.is_followed_by(self, marks: Str) -> Bool {
  @after.bytes.any(byte => marks.bytes.has(byte))
}

pub fn Term.is_number(self) -> Bool { not letters.has(@text[0]) }

// It's none for a word, and for a number such as "1/10" or "09:00".
pub fn Term.number(self) -> F64? {
  if @is_number() { "0{@text}".replace(",", ".").to_float() } else { none }
}

// It's false if a name gives days or hours that aren't one day, a rate per hour or a percentage.
pub fn may_be_daily(name: Str) -> Bool {
  if name.has('%') or name.contains("％") { return false }
  terms = terms_in(name)
  for at, term in terms {
    if term.is_word("day") and not is_one_day(terms, at) { return false }
    if term.is_hour() and not is_daily_hour(terms, at) { return false }
  }

  true
}

fn Term.is_hour(self) -> Bool { @is_word("h") or @is_word("hr") or @is_word("hour") }

fn count_before(terms: [Term], at: Int) -> Term? {
  count = try terms.get(at - 1)
  if count.is_number() { count } else { none }
}

// A number that's set apart, as in "Rain (0.1/day)", doesn't count days.
fn is_one_day(terms: [Term], at: Int) -> Bool {
  count = count_before(terms, at) else return true
  count.number() == 1.0 or count.is_followed_by("()[]/,;")
}

// Whether this "h" is that of 24 hours, or of the time at which a day's reading is taken.
fn is_daily_hour(terms: [Term], at: Int) -> Bool {
  if terms[at].before.has('/') { return false }
  next = terms.get(at + 1)?.text else ""
  count = count_before(terms, at) else return next == "24"
  is_time_of_day = count.text.has(':')
    or (count.text.size == 4 and count.text.to_int() is some(time) and time <= 2400)
    or (terms[at].after.is_empty() and next.size == 2)
  count.number() == 24.0 or is_time_of_day or ends_a_whole_day(terms, count)
}

// Whether this is an end of a range such as "0-24h" or "9h-9h".
fn ends_a_whole_day(terms: [Term], count: Term) -> Bool {
  others = terms.filter(term => not term.is_hour())
  for at in 1..others.size {
    (from, to) = (others[at - 1], others[at])
    (some(start), some(end)) = (from.number(), to.number()) else continue
    is_range = to.before.trim() is "-" | "–" and (count == from or count == to)
    if is_range and (end == start or end == start + 24.0) { return true }
  }

  false
}
