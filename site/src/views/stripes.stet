// A stripe for each year, which is also the map for moving about the record.
import ../chart/axes { date_ticks }
import ../rules/calendar { Span }
import ../state/timeline
import ../words/phrases { years_text }

// There are few enough labels for a phone.
const label_room = 420.0

pub view Stripes() {
  var is_dragging = false

  fn move_to(event: PointerEvent) { timeline.center_on(event.x / event.width) }

  <div
    class="stripes"
    role="img"
    aria-label="How warm each year was, {years_text(timeline.bounds)}"
    on.pointerdown={
      @is_dragging = event.button == 0
      if @is_dragging { move_to(event) }
    }
    on.pointermove={if @is_dragging { move_to(event) }}
    on.pointerup={@is_dragging = false}
    on.pointercancel={@is_dragging = false}
  >
    for year in timeline.years key year.span.first {
      if year.shade is some(shade) {
        <i class="shade-{shade}"></i>
      } else {
        <i class="hatched"></i>
      }
    }
    <div
      class="window"
      style.left="{percent_before(timeline.shown.first)}%"
      style.width="{percent_of(timeline.shown)}%"
    ></div>
    for tick in date_ticks(timeline.bounds, label_room) {
      if percent_before(tick.day) < 95.0 {
        <span style.left="{percent_before(tick.day)}%">{tick.label}</span>
      }
    }
  </div>
}

fn percent_before(day: Int) -> F64 {
  100.0 * F64(day - timeline.bounds.first) / F64(timeline.bounds.days())
}

fn percent_of(span: Span) -> F64 { percent_before(span.last + 1) - percent_before(span.first) }
