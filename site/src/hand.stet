// Tells a tap, a drag and a scroll apart.
import ./salon/geometry { Point }

// A finger slips this many pixels in a tap, and a mouse this share of what it presses.
const finger_slip = 10.0
const mouse_slip = 0.04

// A browser's positions may be off by this much, which mustn't turn a tap or a scroll into a drag.
const rounding = 0.001

pub type Gesture = tap | drag | scroll

// A pen scrolls the page too.
pub fn is_finger(event: PointerEvent) -> Bool { event.touch or event.pen }

// A pointer that's down. `start` is how far across the element it landed, and `landed` is where in
// the window, since the element may scroll away. It's a tap until it turns out to be something
// else.
pub data Grip { pointer: Int, start: F64, landed: Point, gesture: Gesture = :tap }

// How far it has gone to the right, in widths of the element.
fn Grip.shift(self, event: PointerEvent) -> F64 { (event.x - @start) / event.width }

fn Grip.follow(edit self, event: PointerEvent) {
  if @gesture != :tap { return }
  (across, down) = ((event.client_x - @landed.x).abs(), (event.client_y - @landed.y).abs())
  if not is_finger(event) {
    if @shift(event).abs() > mouse_slip { @gesture = :drag }
  } else if across.hypot(down) > finger_slip + rounding {
    @gesture = if across > down + rounding { :drag } else { :scroll }
  }
}

// The first pointer on an element keeps it until it lifts, and any others do nothing.
pub data Hand { grip: Grip? = none }

// That pointer may press again, if a menu swallowed its release.
pub fn Hand.press(edit self, event: PointerEvent) {
  if event.button != 0 { return }
  if @grip is some(grip) and grip.pointer != event.id { return }
  @grip = Grip {
    pointer: event.id,
    start: event.x,
    landed: Point { x: event.client_x, y: event.client_y },
  }
}

// Returns the grip if this move drags.
pub fn Hand.move(edit self, event: PointerEvent) -> Grip? {
  // A scroll stays a scroll and drags nothing, wherever the finger goes next.
  claim if old @grip?.gesture == :scroll { result is none and identical(self, old self) }

  // No finger starts a drag while it has gone as far up or down as sideways.
  claim if old @grip is some(grip) and grip.gesture == :tap and is_finger(event) {
    if (event.client_x - grip.landed.x).abs() <= (event.client_y - grip.landed.y).abs() {
      result is none
    }
  }

  if edit @grip is some(grip) and grip.pointer == event.id {
    grip.follow(event)
    if grip.gesture == :drag { return grip }
  }

  none
}

// Returns the grip that has ended, unless this is some other pointer.
pub fn Hand.lift(edit self, event: PointerEvent) -> Grip? {
  if @grip?.pointer == event.id { @grip.take() } else { none }
}
