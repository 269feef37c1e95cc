// The layers of the main chart, from back to front.
import ../chart/axes { Scale, date_ticks }
import ../chart/periods { shade_count }
import ../chart/plot { Plot, rain_bottom, temperature_bottom, temperature_top }
import ../rules/spell_kinds { SpellKind }
import ../rules/units { Quantity }
import ../state/inquiry
import ../state/source
import ../state/spell_search
import ../state/timeline
import ../words/phrases { span_text }

pub view NormalBands(plot: Plot) {
  <path class="band outer" d={plot.ribbon(timeline.outer_band)}/>
  <path class="band inner" d={plot.ribbon(timeline.inner_band)}/>
}

pub view Grid(plot: Plot) {
  for tick in date_ticks(timeline.shown, plot.width) {
    x = plot.x(tick.day)
    <line class="rule" x1={x} x2={x} y1={temperature_top} y2={rain_bottom + 18.0}/>
    if x < plot.width - 44.0 {
      <text class="tick date" x={x + 5.0} y={rain_bottom + 16.0}>{tick.label}</text>
    }
  }
  <Rules scale={plot.temperature} width={plot.width}/>
  <Rules scale={plot.rain} width={plot.width}/>
}

pub view Rules(scale: Scale, width: F64) {
  for tick in scale.ticks() {
    <line class="rule" x1="0" x2={width} y1={scale.y(F64(tick))} y2={scale.y(F64(tick))}/>
  }
}

pub view Bars(plot: Plot) {
  <defs>
    <pattern
      id="hatching"
      width="5"
      height="5"
      patternUnits="userSpaceOnUse"
      patternTransform="rotate(45)"
    >
      <rect class="hatch" width="2" height="5"/>
    </pattern>
  </defs>
  <path class="gaps" fill="url(#hatching)" d={plot.gaps(timeline.periods)}/>
  for shade in 0..shade_count {
    <path class="bars shade-{shade}" d={plot.temperature_bars(timeline.periods, shade)}/>
  }
  <path class="bars unshaded" d={plot.temperature_bars(timeline.periods, none)}/>
  <path class="rain" d={plot.rain_bars(timeline.periods)}/>
  <path class="normal-rain" d={plot.normal_rain(timeline.periods)}/>
}

// Each kind of spell has a lane, between the temperatures and the rain.
pub view SpellLane(plot: Plot, kind: SpellKind) {
  live spells = spell_search.spells(kind)
  top = temperature_bottom + 7.0 + 10.0 * F64(Int(kind))
  shown = @spells.filter(spell => spell.overlaps(timeline.shown))

  <path
    class="spells {kind.name}"
    d={shown.map(spell => plot.block(spell, top, top + 6.0)).join("")}
  />
}

pub view RecordMarks(plot: Plot) {
  fn marks(is_tie: Bool) -> Text {
    timeline.records
      .filter(record => record.is_tie() == is_tie)
      .map(record => plot.mark(record))
      .join("")
  }

  <path class="marks broken" d={marks(false)}/>
  <path class="marks tied" d={marks(true)}/>
}

// What's outside the selection is veiled, unless none of the selection is in sight.
pub view Selection(plot: Plot) {
  span = inquiry.selection.shared_with(timeline.shown) else return
  (left, right) = (plot.x(span.first), plot.x(span.last + 1))
  label = span_text(inquiry.selection)
  margin = min(3.5 * F64(label.char_count()), plot.width / 2.0)

  <path
    class="veil"
    d="M 0 20 H {left} V {rain_bottom} H 0 Z M {right} 20 H {plot.width} V {rain_bottom} H {right} Z"
  />
  <path class="selection" d="M {left} {rain_bottom} V 20 H {right} V {rain_bottom}"/>
  <text class="selection-label" x={plot.middle(span).clamp(margin, plot.width - margin)} y="12">
    {label}
  </text>
}

// Only the top label has the unit.
pub view ScaleLabels(scale: Scale, quantity: Quantity) {
  units = source.station.units

  for tick in scale.ticks() {
    <text class="tick {quantity.name}-tick" x="4" y={scale.y(F64(tick)) - 3.0}>
      "{units.round_number(quantity, tick)}"
      if tick == scale.high { " {units.symbol(quantity)}" }
    </text>
  }
}
