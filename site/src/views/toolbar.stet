// Fields and buttons for choosing dates without a pointer, and for the chart's zoom.
import icons { Icon }
import time { Date }
import ../rules/calendar { Span, date_of }
import ../state/commands { Action }
import ../state/inquiry
import ../state/source
import ../state/timeline
import ../words/phrases { day_text }

table Zoom   | label: Str | days: F64 {
  everything | "All"      | 1_000_000.0
  decade     | "Decade"   | 3653.0
  year       | "Year"     | 366.0
  season     | "Season"   | 92.0
  month      | "Month"    | 35.0
}

pub view Toolbar() {
  <div class="row toolbar">
    <div class="row dates" role="group" aria-label="Selected dates">
      <IconButton action={:earlier}><Icon name={icons.chevron_left}/></IconButton>
      <DateFields/>
      <IconButton action={:later}><Icon name={icons.chevron_right}/></IconButton>
    </div>
    <div class="row presets">
      for action in [Action.whole_month, Action.whole_year, Action.latest_month] {
        <button class="ghost small" on.click={commands.run(action)}>{action.label}</button>
      }
    </div>
    <div class="row" role="group" aria-label="Zoom">
      <IconButton action={:zoom_out}><Icon name={icons.zoom_out}/></IconButton>
      <ZoomLevels/>
      <IconButton action={:zoom_in}><Icon name={icons.zoom_in}/></IconButton>
    </div>
  </div>
}

view IconButton(action: Action, children: view()) {
  <button
    class="ghost icon"
    aria-label={action.label}
    data-tip={action.label}
    disabled={not commands.can_run(action)}
    on.click={commands.run(action)}
  >
    children()
  </button>
}

view ZoomLevels() {
  most_days = F64(timeline.bounds.days())

  <div class="segmented">
    for zoom in Zoom.all {
      if zoom != :everything and zoom.days >= most_days { continue }
      <button
        aria-pressed={timeline.viewport.days == min(zoom.days, most_days)}
        on.click={timeline.zoom_to(zoom.days)}
      >
        {zoom.label}
      </button>
    }
  </div>
}

// A date is often senseless while it's half typed, so the fields keep their own until both are
// good.
view DateFields() {
  var from: Date? = date_of(inquiry.selection.first)
  var to: Date? = date_of(inquiry.selection.last)
  live complaint = complaint_about(@from, @to, source.station.span)

  task follow_selection {
    restart on inquiry.selection

    (@from, @to) = (date_of(inquiry.selection.first), date_of(inquiry.selection.last))
  }

  fn apply() {
    if @complaint is none and @from is some(first) and @to is some(last) {
      timeline.go_to(Span.between(first.day_number(), last.day_number()))
    }
  }

  <input type="date" aria-label="From" value={edit @from} on.input={apply()}/>
  <span class="muted">"to"</span>
  <input type="date" aria-label="To" value={edit @to} on.input={apply()}/>
  if @complaint is some(complaint) { <p class="complaint" role="status">{complaint}</p> }
}

fn complaint_about(from: Date?, to: Date?, record: Span) -> Text? {
  (some(first), some(last)) = (from, to) else return "Fill in both dates."
  if not (record.has(first.day_number()) and record.has(last.day_number())) {
    return "The readings run from {day_text(record.first)} to {day_text(record.last)}."
  }

  if first > last { "The first date is after the second." } else { none }
}
