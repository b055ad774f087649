// The panels' captions and pictures. saving.tests has how floors get there.
import test_tabs { BrowserTab, becomes_true, css, wait }
import ./helpers { hurry_to_the_bow, is_cobalt, is_ruby, open_salon, store_frieze }
import ./rules/haircut { Band }
import ./salon/dials { Dials }
import ./salon/frieze { Floor, Frieze }
import ./salon/helpers as salon_helpers { plain_floor }

with test_tabs

test "the frieze tells of retakes once a floor has slid up, and that fits a phone" {
  set_time_limit(120s)
  hint = "Move the chin or a dial while you watch one again, and you retake it."
  tab = open_salon()
  tab.resize(360, 740)
  expect not tab.has_text(css("body"), hint)
  hurry_to_the_bow(tab)
  expect not tab.has_text(css("body"), hint)

  expect becomes_true(3s, () => tab.is_visible("Barnaby, in the Mermaid"))
  expect tab.texts(css(".gallery > p"))
    == ["One stroke to a snip, and the newest floor first. This browser keeps the last 48. {hint}"]
  expect not tab.overflows_horizontally(css("html"))
  expect not tab.overflows_horizontally(css(".gallery > p"))
}

test "a floor isn't credited to settings that were changed partway" {
  set_time_limit(120s)
  tab = open_salon()
  wait(3500ms)
  hurry_to_the_bow(tab)
  wait(1500ms)
  expect tab.has_text(css("figcaption"), "mixed settings")
}

test "saved floors are listed newest first, each with its own bands" {
  var frieze = Frieze {}
  ruby = Band { cutter: :left, tiles: List.filled(40, :pink) }
  cobalt = Band { cutter: :right, tiles: [:mint] }
  frieze.add(Floor { visit: 2, bands: [ruby, cobalt], overreactions: 1, dials: Dials {} })
  frieze.add(plain_floor(3, bands: [cobalt]))
  tab = open_salon()
  store_frieze(tab, frieze)
  expect tab.texts(css("figcaption > *")) == [
    "2. Winifred, in the High Court",
    "1 snip, 0 overreactions · mixed settings",
    "1. Barnaby, in the Mermaid",
    "2 snips, 1 overreaction · wavy, prickly",
  ]

  // A lone tile lies just left of the center. These points are the middles of tiles.
  (newer, older) = (css("figure:first-child canvas"), css("figure:last-child canvas"))
  box = tab.bounding_box(newer)
  (x, y) = (box.width / 2.0 - 3.0, box.height / 2.0)
  expect is_cobalt(tab.color_at(newer, x, y))
    and not is_ruby(tab.color_at(newer, x + 4.0, y - 12.0))
  expect is_ruby(tab.color_at(older, x + 4.0, y - 12.0))
  expect is_cobalt(tab.color_at(older, x + 19.5, y - 23.5))
}

test "a strip with room for five panels shows the newest five" {
  var frieze = Frieze {}
  for visit in 1..=6 {
    band = Band { cutter: if visit == 6 { :right } else { :left }, tiles: List.filled(250, :pink) }
    frieze.add(plain_floor(visit, bands: [band]))
  }

  tab = open_salon()
  store_frieze(tab, frieze)
  wait(500ms)
  expect is_ruby(tab.color_at(css("#stage"), 980.0, 31.0))
  expect is_cobalt(tab.color_at(css("#stage"), 1260.0, 31.0))
}

// Barnaby's feud is 92 columns long. Cobalt's flare ends 16 rows down at column 33, and Ruby's 16
// rows up at column 61. A panel is 38 rows high, and its center is at `x` and `y`.
fn has_barnabys_flares(tab: BrowserTab, canvas: Str, x: F64, y: F64, height: F64) -> Bool {
  row = height / 38.0
  (cobalt_x, ruby_x) = (x - 13.0 * 1.4 * row, x + 15.3 * 1.4 * row)
  (top, bottom) = (y - 15.0 * row, y + 15.0 * row)
  is_cobalt(tab.color_at(canvas, cobalt_x, bottom))
    and is_ruby(tab.color_at(canvas, ruby_x, top))
    and not is_cobalt(tab.color_at(canvas, cobalt_x, top))
    and not is_ruby(tab.color_at(canvas, ruby_x, bottom))
}

test "a feud has the same flares in the strip and in the frieze, also after a reload" {
  set_time_limit(120s)
  tab = open_salon(after: [plain_floor(1)])
  tab.type("Curliness", "10")
  tab.type("Rivalry", "10")
  tab.click("5×")
  expect becomes_true(20s, () => tab.is_visible("Winifred, in the High Court"))

  panel = css("figure:first-child canvas")
  for is_reloaded in [false, true] {
    if is_reloaded { tab.reload() }
    wait(500ms)
    box = tab.bounding_box(panel)
    expect tab.attribute(panel, "aria-label") == "A zigzag of 781 tiles"
    expect has_barnabys_flares(tab, panel, box.width / 2.0, box.height / 2.0, box.height)
    expect has_barnabys_flares(tab, css("#stage"), 420.0, 31.0, 56.0)
  }
}

test "a caption says that the chin was moved, unless that was after the last snip" {
  set_time_limit(120s)
  (tab, is_early) = (open_salon(), each(false, true))
  if is_early { tab.press("left") }
  hurry_to_the_bow(tab)
  tab.press("left")
  tab.reload()
  settings = if is_early { "bedsprings, cordial · meddled" } else { "bedsprings, cordial" }
  expect tab.texts(css("figcaption span"))[0].ends_with(settings)
}
