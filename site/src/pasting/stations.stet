// Tells stations apart by a table's station columns. That two never pass as one, and that their
// labels are kept, is proved. Which two a refusal names is only tested.
import unicode
import ./columns { cell_at }
import ./header { Row }
import ./labels { Label }
import ./layout { Layout }
import ./refusal { Refusal }

// These are the first rows of the first two stations in a column.
type Change { column: Int, from: Row, to: Row }

// It ignores case and surrounding spaces, so it's empty for a blank cell.
fn station_in(row: Row, column: Int) -> Text { unicode.name_key(cell_at(row.cells, column)) }

// No station column tells any two of the usable rows apart.
pub spec fn has_one_station(layout: Layout, rows: [Row]) -> Bool {
  every column in layout.stations {
    every one in rows {
      every other in rows {
        if layout.day_of(one) is not none and layout.day_of(other) is not none {
          station_in(one, column) == ""
            or station_in(other, column) == ""
            or station_in(one, column) == station_in(other, column)
        }
      }
    }
  }
}

// Whatever a station column says in a usable row is among the labels.
pub spec fn is_labeled(layout: Layout, rows: [Row], header: [Text], found: [Label]) -> Bool {
  every column in layout.stations {
    every row in rows {
      if layout.day_of(row) is not none and station_in(row, column) != "" {
        any label in found {
          label.column == cell_at(header, column)
            and unicode.name_key(label.station) == station_in(row, column)
        }
      }
    }
  }
}

// Of several station columns, it goes by the one that changes first.
pub fn two_stations(rows: [Row], layout: Layout, header: [Text]) -> Refusal? {
  claim (result is none) == has_one_station(layout, rows)

  changes = layout.stations.filter_map(column => first_change(rows, layout, column))
  Change { column, from, to } = try changes.min_by(change => change.to.line)
  :two_stations(
    unicode.trim(cell_at(header, column)),
    unicode.trim(cell_at(from.cells, column)),
    unicode.trim(cell_at(to.cells, column)),
  )
}

fn first_change(rows: [Row], layout: Layout, column: Int) -> Change? {
  from = try first_naming(rows, layout, column)
  known = ["", station_in(from, column)]
  to = try rows.first_where(
    row => not known.has(station_in(row, column)) and layout.judge(row) is :usable(_)
  )
  Change { column, from, to }
}

pub fn labels_of(rows: [Row], layout: Layout, header: [Text]) -> List<Label> {
  claim if has_one_station(layout, rows) { is_labeled(layout, rows, header, result) }

  layout.stations.filter_map(column => {
    row = try first_naming(rows, layout, column)
    Label { column: cell_at(header, column), station: cell_at(row.cells, column) }
  })
}

fn first_naming(rows: [Row], layout: Layout, column: Int) -> Row? {
  rows.first_where(row => station_in(row, column) != "" and layout.judge(row) is :usable(_))
}
