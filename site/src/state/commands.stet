// What can be done by a key. The toolbar's buttons run the same commands.
import widgets/shortcuts { Command }
import ../rules/calendar { Span, month_around, year_around, year_of }
import ./inquiry
import ./source
import ./timeline

pub table Action | label: Str                             | keys: Str {
  earlier        | "Select the dates before"              | ","
  later          | "Select the dates after"               | "."
  year_earlier   | "Select the same dates a year earlier" | "<"
  year_later     | "Select the same dates a year later"   | ">"
  whole_month    | "Whole month"                          | "m"
  whole_year     | "Whole year"                           | "y"
  latest_month   | "Latest month"                         | "l"
  zoom_in        | "Zoom in"                              | "plus"
  zoom_out       | "Zoom out"                             | "-"
  pan_back       | "Move the chart back"                  | "left"
  pan_forward    | "Move the chart forward"               | "right"
}

pub live all = Action.all.map(id => Command { id, label: id.label, keys: id.keys })

pub fn run(action: Action) {
  match action {
    :zoom_in => timeline.zoom_by(2.0)
    :zoom_out => timeline.zoom_by(0.5)
    :pan_back => timeline.pan(-0.2)
    :pan_forward => timeline.pan(0.2)
    else => if dates_for(action) is some(span) { timeline.go_to(span) }
  }
}

pub fn can_run(action: Action) -> Bool {
  match action {
    :zoom_in => timeline.can_zoom_in
    :zoom_out => timeline.can_zoom_out
    :pan_back | :pan_forward => true
    else => dates_for(action) is not none
  }
}

// Returns the dates that an action would select, as far as they're in the record.
fn dates_for(action: Action) -> Span? {
  selection = inquiry.selection
  span: Span? = match action {
    :earlier => selection.stepped(-1)
    :later => selection.stepped(1)
    :year_earlier => selection.in_year(year_of(selection.first) - 1)
    :year_later => selection.in_year(year_of(selection.first) + 1)
    :whole_month => month_around(selection.first)
    :whole_year => year_around(selection.first)
    :latest_month => month_around(source.station.span.last)
    else => none
  }

  span?.shared_with(source.station.span)
}
