// Reads the numbers and marks in a column's name, which its words alone leave out.

// A term is a word or a number, such as "mm", "0,1" or "1/10", with the marks on either side of it.
pub data Term { text: Text, before: Text, after: Text }

pub fn terms_in(name: Str) -> List<Term> {
  bytes = name.replace("⅒", "1/10").replace(" / ", "/").into_bytes()
  var places = List<(Int, Int)>(), at = 0
  while at < bytes.size {
    end = end_of_term(bytes, at)
    if end > at { places.push((at, end)) }
    at = max(end, at + 1)
  }

  List.filled_by(places.size, index => {
    (start, end) = places[index]
    Term {
      text: bytes[start..end].utf8_lossy(),
      before: bytes[(places.get(index - 1)?.1 else 0)..start].utf8_lossy(),
      after: bytes[end..(places.get(index + 1)?.0 else bytes.size)].utf8_lossy(),
    }
  })
}

const letters = ascii_set_where(byte => byte is 'a'..='z' | 'A'..='Z')
const digits = ascii_set("0123456789")

// It's `start` if no term begins there. A number may begin with its point, but not in "Rain.1".
fn end_of_term(bytes: [u8], start: Int) -> Int {
  if letters.has(bytes[start]) { return bytes.skip(start, letters) }
  has_bare_point = bytes[start] == '.' and (start == 0 or bytes[start - 1] is ' ' | '(' | '[')
  var end = bytes.skip(start, digits)
  if end == start and not has_bare_point { return start }
  while end + 1 < bytes.size and bytes[end] is '.' | ',' | '/' and digits.has(bytes[end + 1]) {
    end = bytes.skip(end + 1, digits)
  }

  end
}

pub fn Term.is_word(self, word: Str) -> Bool { @text.equals_no_case_ascii(word) }

pub fn Term.is_followed_by(self, marks: Str) -> Bool {
  @after.bytes.any(byte => marks.bytes.has(byte))
}

fn Term.number(self) -> F64? {
  if letters.has(@text[0]) { none } else { "0{@text}".replace(",", ".").to_float() }
}

// Whether this is a unit's tenth or its hundredth, say, as in "0,1 mm", "1/10 mm" or "mm/10".
pub fn Term.divides_by(self, parts: Int) -> Bool {
  @number() == 1.0 / F64(parts)
    or @text == "1/{parts}"
    or (@text == "{parts}" and @before.ends_with("/"))
}

// A quotation mark stands for inches if it has no partner, and doesn't open a word.
pub fn has_inch_mark(name: Str) -> Bool {
  plain = name.replace("\u{2033}", "\"").replace("''", "\"").replace("“", "\"").replace("”", "\"")
  plain.count("\"") % 2 == 1
    and not terms_in(plain).any(term => term.before.ends_with("\"") and letters.has(term.text[0]))
}
