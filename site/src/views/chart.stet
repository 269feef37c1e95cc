// The main chart: temperatures over their normal band, with rain below.
import page
import ../chart/plot { Plot, height }
import ../state/timeline
import ../words/phrases { span_text }
import ./layers

pub view Chart() {
  var width = 1200.0
  live plot =
    Plot(timeline.viewport, @width, timeline.periods, timeline.inner_band + timeline.outer_band)

  task measure {
    await page.watch_rect("#chart", box => if box is some(it) { @width = max(it.width, 200.0) })
  }

  <div id="chart">
    <svg
      class="chart"
      viewBox="0 0 {@width} {height}"
      role="img"
      aria-label="Temperature and rain by {timeline.grain.name}, {span_text(timeline.shown)}"
    >
      <layers.NormalBands plot={@plot}/>
      <layers.Grid plot={@plot}/>
      <layers.Bars plot={@plot}/>
      <layers.ScaleLabels scale={@plot.temperature} quantity={:temperature}/>
      <layers.ScaleLabels scale={@plot.rain} quantity={:rain}/>
    </svg>
  </div>
}
