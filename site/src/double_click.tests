// A second press, straight after one on "Watch again".
import test_tabs { BrowserTab, css, wait }
import ./helpers {
  await_text, button_of, cuts_until, dials_of, full_frieze, open_phone_after, open_salon_after,
  point_in, slide_finger,
}
import ./salon/geometry { Point }

with test_tabs

type Pointer = mouse | finger

fn Pointer.press(self, tab: BrowserTab, at: Point) {
  if self == :finger {
    slide_finger(tab, at, [])
    tab.finger_up()
  } else {
    page = tab.bounding_box(css("main"))
    tab.point_at(css("main"), at.x - page.x, at.y - page.y)
    tab.pointer_down()
    tab.pointer_up()
  }
}

// Scrolls until the middle of a floor's button is this far down the window, and returns that point.
fn bring_button(tab: BrowserTab, number: Int, down: F64) -> Point {
  tab.scroll_by(css("main"), 0.0, point_in(tab, button_of(number), 0.5).y - down)
  at = point_in(tab, button_of(number), 0.5)
  expect (at.y - down).abs() <= 1.0
  at
}

fn open_full_frieze(width: Int, height: Int) -> BrowserTab {
  if width == 390 { return open_phone_after(full_frieze()) }
  tab = open_salon_after(full_frieze())
  tab.resize(width, height)
  tab
}

test "a double click or tap on Watch again replays the floor, and a full frieze stays as it is" {
  set_time_limit(480s)
  (width, height, down, pointer, gap) = each(
    (1440, 900, 350.0, Pointer.mouse, 150ms),
    (1440, 900, 350.0, Pointer.mouse, 450ms),
    (1920, 1080, 250.0, Pointer.mouse, 150ms),
    (390, 844, 410.0, Pointer.finger, 450ms),
  )

  tab = open_full_frieze(width, height)
  stored = tab.stored(:local, "frieze")
  at = bring_button(tab, 40, down)
  pointer.press(tab, at)
  wait(gap)
  pointer.press(tab, at)
  expect tab.is_visible("Watching floor 40 again") and dials_of(tab) == "10 0"
  expect tab.is_focused(css("#stage"))

  wait(1s)
  tab.click("5×")
  cuts = cuts_until(tab, 0)
  expect cuts.size == 16 and cuts[..3] == [62, 72, 66]
  await_text(tab, "Noor")
  expect tab.stored(:local, "frieze") == stored and tab.count(css("figure")) == 48
}

test "a click a whole second later is a poke, and an arrow key nudges straight away" {
  set_time_limit(240s)
  tab = open_full_frieze(1440, 900)
  at = bring_button(tab, 40, 350.0)
  Pointer.mouse.press(tab, at)
  if each(false, true) {
    tab.press("left")
  } else {
    wait(1s)
    Pointer.mouse.press(tab, at)
  }

  expect tab.is_visible("Retaking floor 40")
}
