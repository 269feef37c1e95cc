// Buttons for the chart's zoom.
import icons { Icon }
import ../state/timeline

table Zoom   | label: Str | days: F64 {
  everything | "All"      | 1_000_000.0
  decade     | "Decade"   | 3653.0
  year       | "Year"     | 366.0
  season     | "Season"   | 92.0
  month      | "Month"    | 35.0
}

pub view ZoomControls() {
  most_days = F64(timeline.bounds.days())

  <div class="row zoom" role="group" aria-label="Zoom">
    <div class="segmented">
      for zoom in Zoom.all {
        if zoom != :everything and zoom.days >= most_days { continue }
        <button
          aria-pressed={timeline.viewport.days == min(zoom.days, most_days)}
          on.click={timeline.zoom_to(zoom.days)}
        >
          {zoom.label}
        </button>
      }
    </div>
    <button
      class="ghost icon"
      aria-label="Zoom out"
      data-tip="Zoom out"
      data-tip-keys="-"
      disabled={not timeline.can_zoom_out}
      on.click={timeline.zoom_by(0.5)}
    >
      <Icon name={icons.zoom_out}/>
    </button>
    <button
      class="ghost icon"
      aria-label="Zoom in"
      data-tip="Zoom in"
      data-tip-keys="+"
      disabled={not timeline.can_zoom_in}
      on.click={timeline.zoom_by(2.0)}
    >
      <Icon name={icons.zoom_in}/>
    </button>
  </div>
}
