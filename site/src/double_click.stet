// "Watch again" makes the page jump, so the second half of a double click may land on anything. No
// control has to know of that, since GuardedMain and gestures.stet drop it for them all.
import browser
import ./salon/geometry { Point }

const longest_gap_ms = 500.0
const furthest_pixels = 30.0

// `at` is on the screen, since a jump may move the window too, as on a phone that's zoomed in.
data Press { at: Point, time_ms: F64 }

var latest: Press? = none
var first_half: Press? = none

fn press_of(event: PointerEvent) -> Press {
  pointer = browser.event_of(event.handle)?.as<MouseEvent>() else panic("that isn't a press")
  Press { at: Point { x: pointer.screen_x, y: pointer.screen_y }, time_ms: event.time_stamp }
}

fn follows_first_half(press: Press) -> Bool {
  first = @first_half else return false
  press.time_ms - first.time_ms <= longest_gap_ms
    and press.at.distance_to(first.at) <= furthest_pixels
}

// The half second begins as the click ends. A key's click has no second half.
pub fn ignore_second_half(click: PointerEvent) {
  if click.click_count > 0 and @latest is some(press) {
    @first_half = Press { ..press, time_ms: click.time_stamp }
  }
}

pub fn is_second_half(event: PointerEvent) -> Bool { follows_first_half(press_of(event)) }

// The page's <main>, in which a second half doesn't move the focus, select words, turn a slider or
// press a button.
pub view GuardedMain(children: view(), ...main) {
  fn listen() {
    window.on_mousedown(event => stop_second_half(event), capture: true)
    window.on_click(event => stop_second_half(event), capture: true)
  }

  <main ... on.pointerdown={@latest = press_of(event)} on.mount={listen()}>children()</main>
}

fn stop_second_half(event: MouseEvent) {
  if event.detail > 0 and @latest is some(press) and follows_first_half(press) {
    event.stop_propagation()
    event.prevent_default()
  }
}
