// What the pointer does on the main chart. A drag brushes, and a pinch or a drag with Shift moves
// the chart.
import extra/gestures { Pointers }
import ../rules/calendar { Span }
import ./inquiry
import ./timeline

type Gesture = idle | brushing(anchor: Span) | moving

var pointers = Pointers()
var gesture = Gesture.idle

// It's a share of the chart's width.
pub var position: F64? = none

pub live pointed_at = if @position is some(across) and @gesture == :idle {
  timeline.periods.first_where(period => period.span.has(timeline.viewport.day_at(across)))
} else {
  none
}

fn bar_under(event: PointerEvent) -> Span {
  timeline.grain.around(timeline.viewport.day_at(event.x / event.width))
}

pub fn press(event: PointerEvent) {
  if event.button != 0 { return }
  @pointers.press(event)
  @position = event.x / event.width
  inquiry.drop_brush()
  @gesture = if event.shift or @pointers.count() > 1 {
    :moving
  } else {
    :brushing(bar_under(event))
  }
}

pub fn move(event: PointerEvent) {
  @position = event.x / event.width
  motion = @pointers.move(event) else return
  match @gesture {
    :idle => {}
    :brushing(anchor) => inquiry.brush_over(anchor.joined(bar_under(event)))
    :moving => follow(motion, event.width)
  }
}

pub fn lift(event: PointerEvent) {
  is_tap = @pointers.lift(event)
  if @gesture is :brushing(anchor) {
    if is_tap { inquiry.brush_over(anchor) }
    inquiry.keep_brush()
  }

  if event.touch and not is_tap { leave() }
  if @pointers.count() == 0 { @gesture = :idle }
}

// Puts back the dates that were selected before the gesture began.
pub fn cancel() {
  @pointers = Pointers()
  @gesture = :idle
  inquiry.drop_brush()
  leave()
}

pub fn leave() { @position = none }

pub fn turn_wheel(event: PointerEvent) {
  motion = wheel_motion(event) else return
  event.prevent_default()
  follow(motion, event.width)
}

// A plain turn of the wheel is left to scroll the page.
fn wheel_motion(event: PointerEvent) -> gestures.Motion? {
  if event.ctrl or event.meta or event.dx.abs() > event.dy.abs() {
    gestures.wheel(event)
  } else {
    none
  }
}

// A page test can't hold Ctrl while it turns the wheel.
expect (wheel_motion(PointerEvent { dy: -100.0, ctrl: true })?.scale else 0.0) > 1.0

pub fn dive(event: PointerEvent) { timeline.dive_into(bar_under(event)) }

fn follow(motion: gestures.Motion, width: F64) {
  timeline.pan(-motion.dx / width)
  timeline.zoom_at(motion.scale, motion.x / width)
}
