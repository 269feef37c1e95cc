// The selected dates in every year, as a bar from normal for each.
import ../chart/axes { Scale }
import ../rules/ranking { Ranked, Run, runs_like }
import ../state/inquiry
import ../state/source
import ../state/timeline
import ../words/finding { leaning_of }
import ../words/phrases { years_text }
import ./layers { Rules, ScaleLabels }
import ./sizing

const top = 30.0
const bottom = 270.0

// The scale's labels are to the left of this.
const left = 40.0

data Columns { first_year: Int, width: F64 }

fn Columns.x(self, year: Int) -> F64 { left + @width * F64(year - @first_year) }

pub view YearsChart() {
  live box = sizing.box("#years-chart")
  live runs = runs_like(inquiry.selection, source.station.span)
  live columns = Columns {
    first_year: @runs[0].year,
    width: (@box.width - left - 14.0) / F64(@runs[@runs.size - 1].year - @runs[0].year + 1),
  }

  // Rain is drawn up from zero, and a temperature up or down from normal.
  live base = if inquiry.measure == :rain { 0 } else { inquiry.normal else 0 }
  live figures =
    inquiry.ranking.ranked.map(year => year.figure) + [@base, inquiry.normal else @base]
  live scale = Scale.fitting(@figures, 7, top, bottom)
  live years_apart =
    [1, 2, 5, 10, 20, 50].first_where(years => F64(years) * @columns.width >= 44.0) else 100

  <div id="years-chart">
    <svg
      viewBox="0 0 {@box.width} {bottom + 20.0}"
      role="img"
      aria-label="The same dates in each year"
    >
      <Rules scale={@scale} width={@box.width}/>
      for year in inquiry.ranking.left_out key year.run.year {
        <rect
          fill="url(#hatching)"
          x={@columns.x(year.run.year)}
          width={@columns.width}
          y={top}
          height={bottom - top}
        />
      }
      for year in inquiry.ranking.ranked key year.run.year {
        <YearBar year={year} columns={@columns} scale={@scale} base={@base}/>
      }
      if inquiry.normal is some(normal) {
        <line
          class="normal"
          x1={left}
          x2={@box.width}
          y1={@scale.y(F64(normal))}
          y2={@scale.y(F64(normal))}
        />
      }
      <ScaleLabels scale={@scale} quantity={inquiry.measure.quantity}/>
      for run in @runs.filter(run => run.year % @years_apart == 0) key run.year {
        <text class="tick year" x={@columns.x(run.year) + @columns.width / 2.0} y={bottom + 15.0}>
          "{run.year}"
        </text>
      }
    </svg>
  </div>
}

// A click is a shortcut for the year's button in the table, which the keyboard can reach.
view YearBar(year: Ranked, columns: Columns, scale: Scale, base: Int) {
  x = columns.x(year.run.year)
  upper = scale.y(F64(max(base, year.figure)))
  lower = scale.y(F64(min(base, year.figure)))
  leaning = leaning_of(inquiry.measure, year.figure >= (inquiry.normal else base))
  figure = source.station.units.show(inquiry.measure.quantity, year.figure)
  is_selected = year.run.span == inquiry.selection

  <g
    class="year-bar {leaning.name}"
    class.selected={is_selected}
    role="presentation"
    on.click={timeline.go_to(year.run.span)}
  >
    <title>"{years_text(year.run.span)}: {figure}"</title>
    <rect class="target" x={x} width={columns.width} y={top} height={bottom - top}/>
    <rect
      class="bar"
      x={x + 0.12 * columns.width}
      width={0.76 * columns.width}
      y={upper}
      height={max(lower - upper, 1.0)}
    />
    if is_selected {
      <text class="year own" x={x + columns.width / 2.0} y={upper - 6.0}>"{year.run.year}"</text>
    }
  </g>
}
