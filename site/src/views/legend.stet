// What the chart's marks mean at its present zoom, and the choice of years that count as normal.
import ../chart/periods { shade_count }
import ../rules/calendar { year_of }
import ../state/inquiry
import ../state/source
import ../state/timeline
import ../words/phrases { years_text }

pub view Legend() {
  <div class="row legend">
    <ul aria-label="Key">
      <li>
        <span class="ramp">
          for shade in 0..shade_count { <i class="shade-{shade}"></i> }
        </span>
        match timeline.grain {
          :day => "Low to high, colder or warmer than normal"
          :month => "Average low to high, colder or warmer than normal"
          :year => "The year’s mean, below or above normal"
        }
      </li>
      if timeline.grain != :year { <li><i class="inner"></i>"Normal"</li> }
      if timeline.grain == :day {
        <li><i class="outer"></i>"1-in-10 extremes"</li>
        <li>"▲ Record"</li>
        <li>"△ Tie"</li>
      }
      if timeline.grain != :year {
        <li><i class="hot-lane"></i>"Hot spell"</li>
        <li><i class="dry-lane"></i>"Dry spell"</li>
      }
      <li><i class="rainfall"></i>"Rain"</li>
      <li><i class="hatched"></i>"Missing"</li>
    </ul>
    <Baseline/>
  </div>
}

view Baseline() {
  <label class="inline end">
    "Normal is"
    <select value={inquiry.baseline_start} on.change={inquiry.set_baseline_start(value)}>
      <option value="">{years_text(source.station.span)}</option>
      for span in inquiry.baselines key span.first {
        <option value="{year_of(span.first)}">{years_text(span)}</option>
      }
    </select>
  </label>
}
