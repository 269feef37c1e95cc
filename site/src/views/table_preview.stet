// How a table has been understood, which Paste readings and Add readings both show.
import ../pasting/cells { Notation }
import ../pasting/columns { cell_at }
import ../pasting/sheet { Sheet }
import ../rules/station { Measure, Station }
import ../words/phrases { day_text }

const most_problems_shown = 5

pub view Preview(sheet: Sheet, notation: Notation) {
  live station = Station("", notation.units, sheet.first, sheet.days)
  live sources = [
    (Measure.high, sheet.columns.high),
    (Measure.low, sheet.columns.low),
    (Measure.rain, sheet.columns.rain),
  ]

  <div class="preview" role="status">
    <strong>"From {day_text(@station.span.first)} to {day_text(@station.span.last)}"</strong>
    <ul>
      for (measure, column) in @sources key measure {
        <li>"{measure.label}: {column_summary(@station, sheet.header, measure, column)}"</li>
      }
    </ul>
  </div>
  if not sheet.problems.is_empty() { <Problems sheet={sheet}/> }
}

fn column_summary(station: Station, header: [Text], measure: Measure, column: Int?) -> Text {
  at = column else return "no column found"
  origin = if header.is_empty() { "column {at + 1}" } else { "“{cell_at(header, at).trim()}”" }
  readings = station.series(measure).readings.filter_map(reading => reading)
  (some(lowest), some(highest)) = (readings.min(), readings.max()) else return "nothing in {origin}"
  range = "{station.units.number(measure.quantity, lowest)} to {station.units.show(measure.quantity, highest)}"
  "{range}, from {origin}, with {(station.span.days() - readings.size).with_commas()} missing"
}

view Problems(sheet: Sheet) {
  <div class="problems">
    <strong>
      "{sheet.problems.size.with_noun("problem", "problems")} found. What’s doubtful counts as missing."
    </strong>
    <ul>
      for i, problem in sheet.problems[..min(sheet.problems.size, most_problems_shown)] key i {
        <li>"Line {problem.line}: {problem.message}"</li>
      }
    </ul>
  </div>
}
