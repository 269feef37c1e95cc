// A weather service may give a number, and say in another column that it isn't that day's reading.
import ./columns { cell_at, words_in }

// Each is the word that marks such a column, as in "PRCP_ATTRIBUTES", "Max Temp Flag" and "Q_RR".
type Style = attributes | flag | q

// The cell at `at` is about the reading in column `about`.
pub type Flag { at: Int, about: Int, style: Style }

// A flag's name repeats words of its reading's. If it has no others, it's about the column before.
pub fn flags_in(header: [Text], readings: [Int]) -> List<Flag> {
  var flags = List<Flag>()
  for at, name in header {
    words = words_in(name)
    style = Style.all.first_where(it => words.has(it.name)) else continue
    subject = words.filter(word => word != style.name)
    for about in readings {
      own = words_in(header[about])
      is_about = if subject.is_empty() {
        at == about + 1
      } else {
        subject.all(word => own.has(word))
      }

      if is_about { flags.push(Flag { at, about, style }) }
    }
  }

  flags
}

pub fn is_flagged(flags: [Flag], row: [Text], column: Int?) -> Bool {
  flags.any(flag => flag.about == column and is_doubtful(flag.style, cell_at(row, flag.at)))
}

fn is_doubtful(style: Style, cell: Str) -> Bool {
  code = cell.trim().lower_ascii()
  (first, rest) = code.cut(',')
  match (style, rest) {
    // In NOAA's GHCN, P is "missing, presumed zero", and a second code is a check that failed.
    (:attributes, some(others)) => first == "p" or not others.cut(',').0.is_blank()
    // In its GSOD, these mark a zero for which the reports were incomplete, or absent.
    (:attributes, none) => code is "h" | "i"
    // In Canada, these are missing, two kinds of accumulated, and two kinds of uncertain.
    (:flag, _) => code is "m" | "a" | "f" | "c" | "l"
    // In Europe's ECA&D, these are suspect and missing.
    (:q, _) => code is "1" | "9"
  }
}
