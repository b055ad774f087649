import test_tabs { BoundingBox, BrowserTab, css, wait }
import ./helpers {
  await_text, button_of, hurry_to_the_bow, is_cobalt, is_ruby, open_salon, pixel, tally,
}
import ./salon/geometry { clear_half_width, floor_top, room_height }
import ./salon/helpers as salon_helpers { calm_floor, plain_floor }

with test_tabs

// Each of these compares Ruby's first cut with one in a tab that's left alone. Pushing the chin to
// the right lowers her side, so she takes more.
fn first_cut(tab: BrowserTab) -> Int { tally(tab)[1] }

fn drag_chin_right(tab: BrowserTab) {
  tab.point_at(css(".chin"), 100.0, 150.0)
  tab.pointer_down()
  tab.point_at(css(".chin"), 130.0, 150.0)
}

test "poking the left of the chin pushes it right, and the hint goes" {
  set_time_limit(120s)
  (alone, poked) = (open_salon(), open_salon())
  wait(2250ms)
  poked.point_at(css(".chin"), 60.0, 150.0)
  poked.pointer_down()
  poked.pointer_up()
  wait(1s)
  expect (first_cut(alone), first_cut(poked)) == (40, 53)
  expect alone.is_visible("‹ nudge ›") and not poked.is_visible("‹ nudge ›")
}

test "the face follows the drag, so Odette's lips end up right of the middle" {
  tab = open_salon()
  drag_chin_right(tab)
  wait(2s)
  expect pixel(tab, 723.0, 362.0).1 < 100 and pixel(tab, 677.0, 362.0).1 > 170
}

test "a dragged chin stays put until it's let go" {
  set_time_limit(120s)
  (alone, held, released) = (open_salon(), open_salon(), open_salon())
  drag_chin_right(held)
  drag_chin_right(released)
  released.pointer_up()
  released.point_at(css(".chin"), 160.0, 150.0)
  wait(3250ms)
  expect first_cut(held) > first_cut(alone) + 15
  expect first_cut(released) < first_cut(alone) + 5
}

test "a touch that the browser cancels lets go of the chin" {
  set_time_limit(120s)
  (alone, touched) = (open_salon(), open_salon())
  touched.finger_down(css(".chin"), 100.0, 150.0)
  touched.finger_move(css(".chin"), 140.0, 150.0)
  touched.cancel_touch()
  wait(3250ms)
  expect not touched.is_visible("‹ nudge ›")
  expect first_cut(touched) < first_cut(alone) + 5
}

fn take_step_of_drag(tab: BrowserTab, step: Int) {
  x = 100.0 + 20.0 * F64(step)
  if step == 0 {
    tab.finger_down(css(".chin"), x, 150.0)
  } else {
    tab.finger_move(css(".chin"), x, 150.0)
  }
}

test "a drag does just the same, whenever a second finger or the mouse pokes the face during it" {
  set_time_limit(240s)
  (dragged, poked) = (open_salon(), open_salon())
  (poke_after, is_mouse) = (each(0..3), each(false, true))
  for step in 0..3 {
    for tab in [dragged, poked] { take_step_of_drag(tab, step) }
    if step != poke_after { continue }
    if is_mouse {
      poked.click(css(".chin"))
    } else {
      poked.finger_down(css(".chin"), 60.0, 60.0, finger: 2)
      poked.finger_up(finger: 2)
    }
  }

  // Left alone, Ruby takes 40.
  wait(3250ms)
  expect first_cut(poked) == first_cut(dragged) and first_cut(dragged) > 55
}

test "the button and the arrow key nudge alike, but a slider keeps its own arrows" {
  set_time_limit(120s)
  (alone, clicked, pressed, sliding) = (open_salon(), open_salon(), open_salon(), open_salon())
  wait(2250ms)
  clicked.click("Nudge the chin right")
  pressed.press("right")
  sliding.press_in("Rivalry", "right")
  wait(1s)
  expect (first_cut(alone), first_cut(clicked), first_cut(pressed)) == (40, 53, 53)
  expect first_cut(sliding) == first_cut(alone) and sliding.value("Rivalry") == "5"
}

test "nudges aren't saved up during a pause" {
  set_time_limit(120s)
  (alone, paused) = (open_salon(), open_salon())
  wait(2250ms)
  paused.press("p")
  paused.press("right")
  expect paused.is_disabled("Nudge the chin right")
  paused.press("p")
  wait(1s)
  expect first_cut(paused) == first_cut(alone)
}

// Whether Ruby's and Cobalt's handles show, this many pixels in from their edges of the picture.
// It looks from the middle of the wall down to just above the duck.
fn handles_at(tab: BrowserTab, inset: F64) -> (Bool, Bool) {
  stage = css("#stage")
  box = tab.bounding_box(stage)
  heights = List.filled_by(36, i => box.height * F64(30 + i) / 100.0)
  (
    heights.any(y => is_ruby(tab.color_at(stage, inset, y))),
    heights.any(y => is_cobalt(tab.color_at(stage, box.width - inset, y))),
  )
}

test "on a phone, the handles are in the picture just after Imani's second snip" {
  set_time_limit(120s)
  (width, height) = each((360, 740), (390, 800))
  tab = open_salon(after: [plain_floor(3)])
  tab.resize(width, height)
  tab.type("Curliness", each("3", "10"))
  wait(5250ms)
  expect tab.has_text(css("#commentary"), "Snip 2:")
  expect handles_at(tab, 0.5) == (false, false)
  expect handles_at(tab, 27.0) == (true, true)
}

test "from 360 wide upward, the cutters' part of the room is all in view and uncovered" {
  set_time_limit(120s)
  tab = open_salon()
  tab.click("Pause")
  for width in [360, 390, 600, 768, 1099, 1100, 1280, 1440, 1920, 2560] {
    for height in [360, 600, 800, 1400] {
      tab.resize(width, height)
      stage = tab.bounding_box(css("#stage"))
      half = clear_half_width * stage.height / room_height
      expect 2.0 * half <= stage.width <= F64(width)

      clear = BoundingBox { ..stage, x: stage.x + stage.width / 2.0 - half, width: 2.0 * half }
      for box in tab.bounding_boxes(css("header, .controls, .tally")) {
        expect not box.overlaps(clear)
      }
    }
  }
}

fn is_whole_on_screen(tab: BrowserTab, height: Int) -> Bool {
  stage = tab.bounding_box(css("#stage"))
  -0.5 <= stage.y and stage.y + stage.height <= F64(height) + 0.5
}

test "a sideways phone's first screen has the whole picture" {
  (width, height) = each((844, 390), (844, 330), (740, 360), (667, 375))
  tab = open_salon()
  tab.resize(width, height)
  expect is_whole_on_screen(tab, height)
  expect tab.bounding_box(css("#stage")).height > 0.7 * F64(height)
}

test "by keyboard, Watch again brings the whole picture into view, and there's a way back" {
  set_time_limit(120s)
  (width, height) = each((844, 390), (360, 740), (1400, 820))
  tab = open_salon(after: List.filled(8, calm_floor(1)))
  tab.resize(width, height)
  tab.focus(button_of(2))
  tab.press("tab")
  expect tab.is_focused(button_of(1)) and not is_whole_on_screen(tab, height)
  tab.press(if width == 360 { "space" } else { "enter" })
  wait(500ms)
  expect tab.is_visible("Watching floor 1 again") and is_whole_on_screen(tab, height)

  // That's past the two dials and the seven buttons of the controls.
  for _ in 0..10 { tab.press("tab") }
  expect tab.is_focused("Back to the salon")
  tab.press("enter")
  tab.press("p")
  expect tab.is_visible("Barnaby, in the Mermaid") and tab.is_visible("Play")
}

test "from 360 wide upward, a replay's words and buttons cover no scissors, floor or other words" {
  set_time_limit(240s)
  tab = open_salon(after: [calm_floor(3)])
  tab.set_storage_full(true)
  hurry_to_the_bow(tab)
  tab.click("Watch again")
  await_text(tab, "Watching floor 1 again")
  await_text(tab, "Snip 2:")
  tab.click("Pause")
  for width in [360, 390, 600, 844, 1099, 1100, 1280, 1440, 1920, 2560] {
    for height in [360, 390, 600, 800, 1400] {
      tab.resize(width, height)
      stage = tab.bounding_box(css("#stage"))
      scale = stage.height / room_height
      half = clear_half_width * scale
      clear = BoundingBox { ..stage, x: stage.x + stage.width / 2.0 - half, width: 2.0 * half }
      floor = BoundingBox {
        ..stage,
        y: stage.y + floor_top * scale,
        height: (room_height - floor_top) * scale - 0.01,
      }

      header = tab.bounding_box(css("header"))
      for box in tab.bounding_boxes(css(".tally > *, figcaption")) {
        expect not (box.overlaps(clear) or box.overlaps(floor) or box.overlaps(header))
      }

      expect not tab.overflows_horizontally(css("html, .tally button"))
    }
  }
}
