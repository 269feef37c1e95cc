// The selected dates in every other year: a chart, the years that are left out, and a table.
import fields
import page
import extra/data_table { column }
import ../rules/ranking { Ranked, Tolerance, most_missing, runs_like }
import ../state/inquiry
import ../state/source
import ../state/timeline
import ../words/finding { leaning_of, superlative }
import ../words/phrases { days_text, ordinal, years_text }
import ./years_chart { YearsChart }

// A row that's brought into view goes to about the middle of the table.
const pixels_above_row = 180.0

pub data YearRow { place: Int, is_tied: Bool, year: Int, years: Text, figure: Int, missing: Int }
pub YearRow is fields.Fields

// The table begins at whichever end the selected year is nearer to.
live is_highest_first = inquiry.ranking.find(inquiry.selection)
    .map(own => inquiry.ranking.place_of(own.figure).is_nearer_top(inquiry.measure))
  else true

pub view RankingPanel() {
  <section class="panel ranking" aria-label="The same dates in every year">
    <div>
      <h2>"The same dates in every year"</h2>
      <p class="muted">"The dashed line is normal. Choose a year to select its dates."</p>
      <YearsChart/>
      <LeftOut/>
    </div>
    <div>
      <h3>
        "{inquiry.measure.label}, {superlative(leaning_of(inquiry.measure, @is_highest_first))} first"
      </h3>
      <YearsTable/>
    </div>
  </section>
}

fn row_of(year: Ranked) -> YearRow {
  place = inquiry.ranking.place_of(year.figure)
  YearRow {
    place: if @is_highest_first { place.from_top } else { place.from_bottom },
    is_tied: place.is_tied(),
    year: year.run.year,
    years: years_text(year.run.span),
    figure: year.figure,
    missing: year.missing,
  }
}

fn go_to_year(year: Int) {
  if inquiry.selection.in_year(year) is some(span) { timeline.go_to(span) }
}

// A row that's far out of sight isn't drawn, and a nearer one may be behind the header.
fn shows_selected_row() -> Bool {
  row = page.rect("#years-table tr:has(.current)") else return false
  (some(header), some(box)) =
    (page.rect("#years-table th"), page.rect("#years-table")) else return false
  header.y + header.height <= row.y and row.y + row.height <= box.y + box.height
}

view YearsTable() {
  live columns = [
    column("place", "Place", width: 92),
    column("years", "Year", width: 104, numeric: true),
    column("figure", source.station.units.symbol(inquiry.measure.quantity), width: 72),
    column("missing", "Missing", width: 92),
  ]
  live rows = inquiry.ranking.ranked.map(year => row_of(year))
  live table =
    data_table.table(@rows, row => "{row.year}", @columns, default_sort: "place", is_paged: false)

  task show_selected_year {
    restart on inquiry.selection, inquiry.measure, @rows

    own = inquiry.ranking.find(inquiry.selection) else return
    await next_draw()
    if not shows_selected_row() {
      Window.scroll_to_row("years-table", "{own.run.year}", -pixels_above_row)
    }
  }

  <data_table.Table
    id="years-table"
    table={@table}
    label="Ranked years"
    empty="No year has enough readings."
    cards={false}
    style.max-height="25rem"
  >
    view cell(row, field) {
      match field {
        "place" => "{if row.is_tied { "tied " } else { "" }}{ordinal(row.place)}"
        "years" => <button
          class="link"
          class.current={row.years == years_text(inquiry.selection)}
          on.click={go_to_year(row.year)}
        >
          {row.years}
        </button>
        "figure" => "{source.station.units.number(inquiry.measure.quantity, row.figure)}"
        else => if row.missing > 0 { {days_text(row.missing)} }
      }
    }
  </data_table.Table>
}

view LeftOut() {
  <div class="row allowance">
    <h3>"Left out of the ranking"</h3>
    if inquiry.measure != :rain {
      <label class="inline end">
        "Missing days allowed"
        <select value={inquiry.tolerance} on.change={inquiry.set_tolerance(value)}>
          for choice in Tolerance.all { <option value={choice.name}>{choice.label}</option> }
        </select>
      </label>
    }
  </div>
  <p class="muted rule">
    {rule_sentence()} {overhang_sentence()}
    if inquiry.ranking.left_out.is_empty() { " No year is left out." }
  </p>
  <ul class="left-out" aria-label="Years left out">
    for year in inquiry.ranking.left_out key year.run.year {
      <li class="badge">
        <strong>{years_text(year.run.span)}</strong>" {days_text(year.missing)} missing"
      </li>
    }
  </ul>
}

fn rule_sentence() -> Text {
  if inquiry.measure == :rain {
    return "A gap could hide a downpour, so a year is left out if any day is missing."
  }

  allowed = most_missing(inquiry.measure, inquiry.tolerance, inquiry.selection)
  rule = if allowed == 0 {
    "A year is left out if any day is missing."
  } else {
    "A year is left out if it lacks more than {allowed} of these {days_text(inquiry.selection.days())}."
  }

  // A leap day more or less can change the allowance.
  for run in runs_like(inquiry.selection, source.station.span) {
    other = most_missing(inquiry.measure, inquiry.tolerance, run.span)
    if other != allowed {
      return "{rule} When these dates have {days_text(run.span.days())}, it may lack {if other == 0 { "none" } else { "{other}" }}."
    }
  }

  rule
}

// For a year or less, the allowance already says this.
fn overhang_sentence() -> Text {
  days = inquiry.tolerance.days_beyond
  if most_missing(inquiry.measure, inquiry.tolerance, inquiry.selection) <= days { return "" }
  " It’s also left out if it reaches more than {days_text(days)} beyond the readings."
}
