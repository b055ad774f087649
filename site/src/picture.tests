import test_tabs { BoundingBox, BrowserTab, css, wait }
import ./helpers { await_text, button_of, hurry_to_the_bow, is_cobalt, is_ruby, open_salon, tally }
import ./salon/geometry { clear_half_width, floor_top, room_height }
import ./salon/helpers as salon_helpers { calm_floor, plain_floor }

with test_tabs

// Whether Ruby's and Cobalt's handles show, this many pixels in from their edges of the picture.
// It looks from the middle of the wall down to just above the duck.
fn handles_at(tab: BrowserTab, inset: F64) -> (Bool, Bool) {
  stage = css("#stage")
  box = tab.bounding_box(stage)
  heights = List.filled_by(36, i => box.height * F64(30 + i) / 100.0)
  (
    heights.any(y => is_ruby(tab.color_at(stage, inset, y))),
    heights.any(y => is_cobalt(tab.color_at(stage, box.width - inset, y))),
  )
}

test "on a phone, the handles are in the picture just after Imani's second snip" {
  set_time_limit(120s)
  (width, height) = each((360, 740), (390, 800))
  tab = open_salon(after: [plain_floor(3)])
  tab.resize(width, height)
  tab.type("Curliness", each("3", "10"))
  wait(5250ms)
  expect tab.has_text(css("#commentary"), "Snip 2:")
  expect handles_at(tab, 0.5) == (false, false)
  expect handles_at(tab, 27.0) == (true, true)
}

test "from 360 wide upward, the cutters' part of the room is all in view and uncovered" {
  set_time_limit(120s)
  tab = open_salon()
  tab.click("Pause")
  for width in [360, 390, 600, 768, 1099, 1100, 1280, 1440, 1920, 2560] {
    for height in [360, 600, 800, 1400] {
      tab.resize(width, height)
      stage = tab.bounding_box(css("#stage"))
      half = clear_half_width * stage.height / room_height
      expect 2.0 * half <= stage.width <= F64(width)

      clear = BoundingBox { ..stage, x: stage.x + stage.width / 2.0 - half, width: 2.0 * half }
      for box in tab.bounding_boxes(css("header, .controls, .tally")) {
        expect not box.overlaps(clear)
      }
    }
  }
}

fn is_whole_on_screen(tab: BrowserTab, height: Int) -> Bool {
  stage = tab.bounding_box(css("#stage"))
  -0.5 <= stage.y and stage.y + stage.height <= F64(height) + 0.5
}

test "a sideways phone's first screen has the whole picture" {
  (width, height) = each((844, 390), (844, 330), (740, 360), (667, 375))
  tab = open_salon()
  tab.resize(width, height)
  expect is_whole_on_screen(tab, height)
  expect tab.bounding_box(css("#stage")).height > 0.7 * F64(height)
}

test "by keyboard, Watch again brings the whole picture into view, and there's a way back" {
  set_time_limit(120s)
  (width, height) = each((844, 390), (360, 740), (1400, 820))
  tab = open_salon(after: List.filled(8, calm_floor(1)))
  tab.resize(width, height)
  tab.focus(button_of(2))
  tab.press("tab")
  expect tab.is_focused(button_of(1)) and not is_whole_on_screen(tab, height)
  tab.press(if width == 360 { "space" } else { "enter" })
  wait(500ms)
  expect tab.is_visible("Watching floor 1 again") and is_whole_on_screen(tab, height)

  // That's past the two dials and the seven buttons of the controls.
  for _ in 0..10 { tab.press("tab") }
  expect tab.is_focused("Back to the salon")
  tab.press("enter")
  tab.press("p")
  expect tab.is_visible("Barnaby, in the Mermaid") and tab.is_visible("Play")
}

test "from 360 wide upward, a replay's words and buttons cover no scissors, floor or other words" {
  set_time_limit(240s)
  tab = open_salon(after: [calm_floor(3)])
  tab.set_storage_full(true)
  hurry_to_the_bow(tab)
  tab.click("Watch again")
  await_text(tab, "Watching floor 1 again")
  await_text(tab, "Snip 2:")
  tab.click("Pause")
  for width in [360, 390, 600, 844, 1099, 1100, 1280, 1440, 1920, 2560] {
    for height in [360, 390, 600, 800, 1400] {
      tab.resize(width, height)
      stage = tab.bounding_box(css("#stage"))
      scale = stage.height / room_height
      half = clear_half_width * scale
      clear = BoundingBox { ..stage, x: stage.x + stage.width / 2.0 - half, width: 2.0 * half }
      floor = BoundingBox {
        ..stage,
        y: stage.y + floor_top * scale,
        height: (room_height - floor_top) * scale - 0.01,
      }

      header = tab.bounding_box(css("header"))
      for box in tab.bounding_boxes(css(".tally > *, figcaption")) {
        expect not (box.overlaps(clear) or box.overlaps(floor) or box.overlaps(header))
      }

      expect not tab.overflows_horizontally(css("html, .tally button"))
    }
  }
}
