// The figures for the bar that's under the pointer.
import ../chart/periods { Period }
import ../rules/units { Quantity }
import ../state/source
import ../state/timeline
import ../words/phrases { span_text }

pub view Readout(period: Period, position: F64) {
  (measured, normal) = (period.measured, period.normal)

  // There's more room on the left, over the axis.
  <div class="readout" class.flipped={position > 0.4} style.left="{100.0 * position}%">
    <strong>{span_text(period.span)}</strong>
    <dl>
      if period.span.days() > 1 {
        <Line name="Mean" quantity={:temperature} measured={measured.mean} normal={normal.mean}/>
      }
      <Line name="High" quantity={:temperature} measured={measured.high} normal={normal.high}/>
      <Line name="Low" quantity={:temperature} measured={measured.low} normal={normal.low}/>
      <Line name="Rain" quantity={:rain} measured={measured.rain} normal={normal.rain}/>
    </dl>
    for record in timeline.records.filter(it => period.span.has(it.day)) key record.kind {
      <p>
        "{record.kind.label} for the date, {if record.is_tie() { "tied with" } else { "beating" }} {record.old_year}"
      </p>
    }
  </div>
}

view Line(name: Str, quantity: Quantity, measured: Int?, normal: Int?) {
  units = source.station.units

  <dt>{name}</dt>
  <dd>
    if measured is some(figure) { {units.show(quantity, figure)} } else { "missing" }
  </dd>
  <dd class="muted">
    if normal is some(figure) { "normal {units.number(quantity, figure)}" }
  </dd>
}
