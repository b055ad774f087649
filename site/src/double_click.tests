// A second press, straight after one on "Watch again".
import test_tabs { BrowserTab, css, wait }
import ./helpers {
  Screen, await_text, button_of, cuts_until, dials_of, full_frieze, open_salon, phone, point_in,
  slide_finger,
}
import ./salon/geometry { Point }
import ./salon/helpers as salon_helpers { calm_floor }

with test_tabs

const desktop = Screen { width: 1440, height: 900 }

type Pointer = mouse | finger

fn Pointer.press(self, tab: BrowserTab, at: Point) {
  if self == :finger {
    slide_finger(tab, at, [])
    tab.finger_up()
  } else {
    page = tab.bounding_box(css("main"))
    tab.point_at(css("main"), at.x - page.x, at.y - page.y)
    tab.pointer_down()
    tab.pointer_up()
  }
}

// Scrolls until the middle of a floor's button is this far down the window, and returns that point.
fn bring_button(tab: BrowserTab, number: Int, down: F64) -> Point {
  tab.scroll_by(css("main"), 0.0, point_in(tab, button_of(number), 0.5).y - down)
  at = point_in(tab, button_of(number), 0.5)
  expect (at.y - down).abs() <= 1.0
  at
}

test "a double click or tap on Watch again replays the floor, and a full frieze stays as it is" {
  set_time_limit(480s)
  (screen, down, pointer, gap) = each(
    (desktop, 350.0, Pointer.mouse, 150ms),
    (desktop, 350.0, Pointer.mouse, 450ms),
    (Screen { width: 1920, height: 1080 }, 250.0, Pointer.mouse, 150ms),
    (phone, 410.0, Pointer.finger, 450ms),
  )

  tab = open_salon(after: full_frieze(), on: screen)
  stored = tab.stored(:local, "frieze")
  at = bring_button(tab, 40, down)
  pointer.press(tab, at)
  wait(gap)
  pointer.press(tab, at)
  expect tab.is_visible("Watching floor 40 again") and dials_of(tab) == "10 0"
  expect tab.is_focused(css("#stage"))

  wait(1s)
  tab.click("5×")
  cuts = cuts_until(tab, 0)
  expect cuts.size == 16 and cuts[..3] == [62, 72, 66]
  await_text(tab, "Noor")
  expect tab.stored(:local, "frieze") == stored and tab.count(css("figure")) == 48
}

test "a click a whole second later is a poke, and an arrow key nudges straight away" {
  set_time_limit(240s)
  tab = open_salon(after: full_frieze(), on: desktop)
  at = bring_button(tab, 40, 350.0)
  Pointer.mouse.press(tab, at)
  if each(false, true) {
    tab.press("left")
  } else {
    wait(1s)
    Pointer.mouse.press(tab, at)
  }

  expect tab.is_visible("Retaking floor 40")
}

// At 1440 wide, floor 10's button is in line with the face, and floor 9's with the controls.
test "a second press changes nothing on the page, whatever has come under it" {
  set_time_limit(480s)
  (screen, number, pointer) = each(
    (desktop, 10, Pointer.mouse),
    (desktop, 9, Pointer.mouse),
    (desktop, 9, Pointer.finger),
    (phone, 9, Pointer.finger),
  )

  tab = open_salon(after: List.filled(16, calm_floor(1)), on: screen)
  for down in 90..screen.height - 60 by 25 {
    at = bring_button(tab, number, F64(down))
    pointer.press(tab, at)
    after_one = tab.screen()
    pointer.press(tab, Point { x: at.x + 3.0, y: at.y - 2.0 })
    expect tab.screen() == after_one and tab.is_focused(css("#stage"))
    expect tab.is_visible("Watching floor {number} again")
    wait(510ms)
  }
}

test "a second press is ignored for just half a second and 30 pixels, at any pace" {
  set_time_limit(240s)
  (pace, gap, across, down, is_ignored) = each(
    ("5×", 495ms, 18.0, -23.0, true),
    ("1×", 505ms, 0.0, 0.0, false),
    ("1×", 100ms, 22.0, 22.0, false),
  )

  tab = open_salon(after: List.filled(16, calm_floor(1)), on: desktop)
  tab.click(pace)
  at = bring_button(tab, 10, 350.0)
  Pointer.mouse.press(tab, at)
  wait(gap)
  Pointer.mouse.press(tab, Point { x: at.x + across, y: at.y + down })
  expect tab.is_visible(if is_ignored { "Watching floor 10 again" } else { "Retaking floor 10" })
}

test "keys work straight after a double click, and a click works straight after a key" {
  tab = open_salon(after: List.filled(16, calm_floor(1)), on: desktop)
  at = bring_button(tab, 10, 350.0)
  for _ in 0..2 { Pointer.mouse.press(tab, at) }
  tab.press_in("Back to the salon", "enter")
  expect tab.is_visible("Barnaby, in the Mermaid")

  wait(1s)
  tab.press_in(button_of(10), "enter")
  Pointer.mouse.press(tab, at)
  expect tab.is_visible("Retaking floor 10")
}
