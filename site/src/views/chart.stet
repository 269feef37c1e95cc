// The main chart: temperatures over their normal band, with rain below.
import page
import ../chart/plot { Plot, height }
import ../state/pointing
import ../state/timeline
import ../words/phrases { span_text }
import ./layers
import ./readout { Readout }

pub view Chart() {
  var width = 1200.0
  live plot =
    Plot(timeline.viewport, @width, timeline.periods, timeline.inner_band + timeline.outer_band)

  task measure {
    await page.watch_rect("#chart", box => if box is some(it) { @width = max(it.width, 200.0) })
  }

  <div id="chart">
    <svg
      class="chart"
      viewBox="0 0 {@width} {height}"
      role="img"
      aria-label="Temperature and rain by {timeline.grain.name}, {span_text(timeline.shown)}"
      on.pointerdown={pointing.press(event)}
      on.pointermove={pointing.move(event)}
      on.pointerup={pointing.lift(event)}
      on.pointercancel={pointing.cancel()}
      on.pointerleave={if not event.touch { pointing.leave() }}
      on.dblclick={pointing.dive(event)}
      on.wheel={pointing.turn_wheel(event)}
    >
      <layers.NormalBands plot={@plot}/>
      <layers.Grid plot={@plot}/>
      <layers.Bars plot={@plot}/>
      <layers.Selection plot={@plot}/>
      <layers.ScaleLabels scale={@plot.temperature} quantity={:temperature}/>
      <layers.ScaleLabels scale={@plot.rain} quantity={:rain}/>
    </svg>
    if pointing.pointed_at is some(period) and pointing.position is some(position) {
      <Readout period={period} position={position}/>
    }
  </div>
}
