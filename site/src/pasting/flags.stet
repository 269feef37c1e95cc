// A weather service may give a number, and say in another column that it isn't that day's reading.
// Finding and reading those columns is only tested.
import unicode
import ./columns { Columns, cell_at }
import ./names { words_in }

// The first three are the words that mark such a column, as in "PRCP_ATTRIBUTES", "Max Temp Flag"
// and "Q_RR". A period is the count of days that a reading covers.
type Style = attributes | flag | q | period

// The cell at `at` is about the reading in column `about`.
pub type Flag { at: Int, about: Int, style: Style }

// A flag's name repeats words of its reading's. If it has no others, it's about the column before.
pub fn flags_in(header: [Text], columns: Columns) -> List<Flag> {
  var flags = List<Flag>()
  for at, name in header {
    if period_subject(name, columns) is some(about) {
      flags.push(Flag { at, about, style: :period })
    }

    words = words_in(name)
    style = [Style.attributes, :flag, :q].first_where(it => words.has(it.name)) else continue
    subject = words.filter(word => word != style.name)
    for about in columns.readings() {
      own = words_in(header[about])
      is_about = if subject.is_empty() {
        at == about + 1
      } else {
        subject.all(word => own.has(word))
      }

      if is_about { flags.push(Flag { at, about, style }) }
    }
  }

  flags
}

fn period_subject(name: Str, columns: Columns) -> Int? {
  match unicode.name_key(name) {
    "period over which rainfall was measured (days)" => columns.rain
    "days of accumulation of maximum temperature" => columns.high
    "days of accumulation of minimum temperature" => columns.low
    else => none
  }
}

// Returns what the row's flags have against its reading in this column, as the end of a sentence.
pub fn objection(flags: [Flag], row: [Text], column: Int?) -> Text? {
  raised = try flags.first_where(
    flag => flag.about == column and is_doubtful(flag.style, cell_at(row, flag.at))
  )
  if raised.style == :period {
    "isn’t marked as one day’s reading."
  } else {
    "is flagged as missing or doubtful."
  }
}

fn is_doubtful(style: Style, cell: Str) -> Bool {
  code = cell.trim().lower_ascii()
  (first, rest) = code.cut(',')
  match (style, rest) {
    // In NOAA's GHCN, P is "missing, presumed zero", and a second code is a check that failed.
    (:attributes, some(others)) => first == "p" or not others.cut(',').0.is_blank()
    // In its GSOD, these mark a zero for which the reports were incomplete, or absent.
    (:attributes, none) => code is "h" | "i"
    // In Canada, these are missing, two kinds of accumulated, and two kinds of uncertain.
    (:flag, _) => code is "m" | "a" | "f" | "c" | "l"
    // In Europe's ECA&D, these are suspect and missing.
    (:q, _) => code is "1" | "9"
    // In Australia, a gauge or a thermometer may have gone unread for days.
    (:period, _) => not code.is_empty() and code.to_float() != 1.0
  }
}
