// The elements that are tapped and dragged. A control draws one of these, and hears what a press
// came to.
import browser
import ./double_click
import ./hand { Grip, Hand, is_finger }
import ./rules/sides { Side }
import ./salon/dials { Notch }

// How far across an element of this width a pointer landed, and how far across it is now.
data Travel { from: F64, to: F64, width: F64 }

// Follows one element's pointer. A tap comes just after its release.
helper gestures(on.tap: Travel, on.drag: Travel, on.release) {
  var hand = Hand {}

  pub fn press(event: PointerEvent) {
    if not double_click.is_second_half(event) { @hand.press(event) }
  }

  pub fn move(event: PointerEvent) {
    if @hand.move(event) is some(grip) { on.drag(travel(grip, event)) }
  }

  pub fn lift(event: PointerEvent) {
    grip = @hand.lift(event) else return
    on.release()
    if grip.gesture == :tap { on.tap(travel(grip, event)) }
  }

  pub fn cancel(event: PointerEvent) {
    if @hand.lift(event) is not none { on.release() }
  }
}

fn travel(grip: Grip, event: PointerEvent) -> Travel {
  Travel { from: grip.start, to: event.x, width: event.width }
}

// A tap tells which half it landed on, and a drag how far it has gone to the right, in widths of
// the pad.
pub view Pad(children: view(), on.tap: Side, on.drag: F64, on.release, ...div) {
  live pointer = gestures(
    on.tap: on.tap(if value.from < value.width / 2.0 { :left } else { :right }),
    on.drag: on.drag((value.to - value.from) / value.width),
    on.release: on.release(),
  )

  <div
    ...
    on.pointerdown={@pointer.press(event)}
    on.pointermove={@pointer.move(event)}
    on.pointerup={@pointer.lift(event)}
    on.pointercancel={@pointer.cancel(event)}
  >
    children()
  </div>
}

// The browser's slider turns as soon as it's touched, even by a finger that goes on to scroll. So
// it's heard only for the mouse and the keys, and a finger is followed here.
pub view Slider(label: Str, notch: Notch, on.turn: Notch, ...input) {
  live finger = gestures(on.tap: tap(value), on.drag: on.turn(notch_at(value.to, value.width)))

  // The browser also turns it for touches that have no gesture: one that has begun to scroll, which
  // cancels its pointer, and the second half of a double tap.
  var is_muted = false

  fn press(event: PointerEvent) {
    if not is_finger(event) { return }

    // Or the browser would follow a tap with a press of the mouse.
    event.prevent_default()
    @finger.press(event)
  }

  fn tap(travel: Travel) {
    on.turn(notch_at(travel.from, travel.width))
    Window.focus("dial-{label}")
  }

  <input
    ...
    id="dial-{label}"
    type="range"
    min="0"
    max="10"
    aria-label={label}
    value={notch}
    on.input={if not @is_muted { on.turn(value) }}
    on.touchstart={@is_muted = true}
    on.touchend={@is_muted = false}
    on.touchcancel={@is_muted = false}
    on.pointerdown={press(event)}
    on.pointermove={@finger.move(event)}
    on.pointerup={@finger.lift(event)}
    on.pointercancel={@finger.cancel(event)}
  />
}

// The knob is 1rem wide, and stays inside the slider.
fn notch_at(x: F64, width: F64) -> Notch {
  rem = window.get_computed_style(document.document_element).get_property_value("font-size")
  knob = rem.strip_suffix("px")?.to_float() else panic("a font's size is worked out in pixels")
  (10.0 * (x - knob / 2.0) / (width - knob)).round().to_int_clamped(0, 10)
}
