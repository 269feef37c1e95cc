// The daily records that were broken or tied in the selected dates.
import fields
import extra/data_table { column }
import ../rules/records { Record, records_during }
import ../state/inquiry
import ../state/source
import ../words/phrases { day_text, span_text }

pub data RecordRow { day: Int, kind: Text, outcome: Text, reading: Text, before: Text }
pub RecordRow is fields.Fields

pub view RecordsPanel() {
  // Decades of records take too long to find at each move of a brush, so these wait until it's
  // done.
  live records = records_during(source.station, inquiry.settled_selection)
  live ties = @records.count(record => record.is_tie())
  live rows = @records.map(record => row_of(record))
  live columns = [
    column("day", "Date", width: 110),
    column("kind", "Record for the date", width: 220),
    column("outcome", "Outcome", width: 120),
    column("reading", "Reading", sortable: false, numeric: true),
    column("before", "Record until then", sortable: false, numeric: true),
  ]
  live table = data_table.table(
    @rows,
    row => "{row.day} {row.kind}",
    @columns,
    default_sort: "day",
    is_paged: false,
  )

  <section class="panel records" aria-label="Daily records">
    <div>
      <h2>"Daily records"</h2>
      <p class="tally">
        "{(@records.size - @ties).with_commas()} broken and {@ties.with_commas()} tied, {span_text(inquiry.settled_selection)}"
      </p>
      <p class="muted">
        "Each day is judged against the same date in earlier years only, so it may have been beaten since. "
        "In a station’s first years, records come easily."
      </p>
    </div>
    <data_table.Table
      table={@table}
      label="Records in the selected dates"
      empty="No day broke or tied a record."
      style.max-height="22rem"
    >
      view cell(row, field) {
        if field == "day" { "{day_text(row.day)}" } else { "{@table.cell_text(row, field)}" }
      }
    </data_table.Table>
  </section>
}

fn row_of(record: Record) -> RecordRow {
  (units, quantity) = (source.station.units, record.kind.measure.quantity)
  RecordRow {
    day: record.day,
    kind: record.kind.label,
    outcome: if record.is_tie() { "Tied" } else { "Broken" },
    reading: units.show(quantity, record.reading),
    before: "{units.show(quantity, record.old_reading)} in {record.old_year}",
  }
}
