// Turns pasted text into a station's days. Nothing is filled in or repaired: whatever is doubtful
// becomes a missing reading, and is reported.
//
// Each step has a file. Understanding the table, in lines.stet and header.stet, is only tested. The
// proofs start from there, in order.stet, layout.stet, stations.stet and days.stet.
import ../rules/calendar { Day }
import ../rules/station { Weather }
import ./cells { DateOrder, Notation }
import ./columns { Columns }
import ./days { Problem, in_order, read_days, settles }
import ./header { Row, find_table }
import ./labels { Label }
import ./layout { Layout, layout_of }
import ./lines { csv_lines, is_split_by_spaces, spaced_lines }
import ./refusal { Refusal }
import ./stations { has_one_station, is_labeled, labels_of, two_stations }

// `header` is empty if the table has none.
pub data Sheet {
  first: Day,
  days: List<Weather>,
  header: List<Text>,
  columns: Columns,
  labels: List<Label>,
  problems: List<Problem>,
}

// `chosen_order` is used only if the dates could be in either order.
pub fn read_sheet(
  text: Str,
  notation: Notation,
  today: Day,
  chosen_order: DateOrder? = none,
) -> Sheet fails Refusal {
  is_spaced = is_split_by_spaces(text)
  found = find_table(if is_spaced { spaced_lines(text) } else { csv_lines(text) })
  if found.has_other_units(notation) { fail Refusal.other_units }
  layout = layout_of(found, is_spaced, notation, today, chosen_order)
  if two_stations(found.rows, layout, found.header) is some(refusal) { fail refusal }
  sheet_of(found.rows, layout, found.header) else fail Refusal.no_readings
}

pub spec fn Sheet.on(self, day: Day) -> Weather { @days.get(day - @first) else Weather {} }

fn sheet_of(rows: [Row], layout: Layout, header: [Text]) -> Sheet? {
  proved require has_one_station(layout, rows)
  claim every day: Day {
    settles(layout, rows, day, if result is some(sheet) { sheet.on(day) } else { Weather {} })
  }

  claim if result is some(sheet) { is_labeled(layout, rows, header, sheet.labels) }

  (by_day, problems) = read_days(rows, layout)
  (first, days) = try in_order(by_day)
  labels = labels_of(rows, layout, header)
  Sheet { first, days, header, columns: layout.columns, labels, problems }
}
