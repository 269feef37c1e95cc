// The main chart: temperatures over their normal band, with rain below.
import ../chart/plot { Plot, height, rain_bottom, temperature_top }
import ../state/pointing
import ../state/timeline
import ../words/phrases { span_text }
import ./layers
import ./readout { Readout }
import ./sizing

// It has room for "2000 mm". A longer top label sticks out above the bars.
const scales_width = 51.0

pub view Chart() {
  live box = sizing.box("#chart")
  live plot =
    Plot(timeline.viewport, @box.width, timeline.periods, timeline.inner_band + timeline.outer_band)

  <div class="with-scales">
    <Scales plot={@plot}/>
    <Drawing plot={@plot}/>
  </div>
}

// The numbers have a picture of their own, so no bar can lie under them.
view Scales(plot: Plot) {
  <svg class="scales" width={scales_width} height={height} aria-hidden="true">
    <layers.Rules scale={plot.temperature} width={scales_width}/>
    <layers.Rules scale={plot.rain} width={scales_width}/>
    <layers.ScaleLabels scale={plot.temperature} quantity={:temperature}/>
    <layers.ScaleLabels scale={plot.rain} quantity={:rain}/>
  </svg>
}

view Drawing(plot: Plot) {
  <div id="chart">
    <svg
      class="chart"
      viewBox="0 0 {plot.width} {height}"
      role="img"
      aria-label="Temperature and rain by {timeline.grain.name}, {span_text(timeline.shown)}"
      on.pointerdown={pointing.press(event)}
      on.pointermove={pointing.move(event)}
      on.pointerup={pointing.lift(event)}
      on.pointercancel={pointing.cancel()}
      on.pointerleave={if not event.touch { pointing.leave() }}
      on.dblclick={pointing.dive(event)}
      on.wheel={pointing.turn_wheel(event)}
    >
      <layers.NormalBands plot={plot}/>
      <layers.Grid plot={plot}/>
      if pointing.pointed_at is some(period) {
        <path class="pointed" d={plot.block(period.span, temperature_top, rain_bottom)}/>
      }
      <layers.Bars plot={plot}/>
      if timeline.grain != :year {
        <layers.SpellLane plot={plot} kind={:hot}/>
        <layers.SpellLane plot={plot} kind={:dry}/>
      }
      <layers.RecordMarks plot={plot}/>
      <layers.Selection plot={plot}/>
    </svg>
    if pointing.pointed_at is some(period) and pointing.position is some(position) {
      <Readout period={period} position={position}/>
    }
  </div>
}
