// Taking over from a replay, in the page.
import json
import test_tabs { BrowserTab, TestColor, css, wait }
import ./helpers {
  await_text, button_of, captions, colors_at, cuts_until, dials_of, hurry_to_the_bow, is_cobalt,
  is_ruby, look_at_frieze, open_salon, store_frieze, stored_floors, tally,
}
import ./paint/floor { extent_of, floor_bed }
import ./paint/mosaic { Bed }
import ./rules/haircut { Band }
import ./rules/zigzag { lay, length_of }
import ./salon/dials { Dials }
import ./salon/frieze { Frieze }
import ./salon/helpers as salon_helpers { calm_floor, finish }
import ./salon/session { Session }

with test_tabs

const feud_cuts = [62, 74, 70, 66, 63, 64, 70, 71, 75, 50, 11, 26, 27, 3]

// Watches calm Odette, and starts a feud after her fifth snip. It ends paused.
fn take_over_from_odette(tab: BrowserTab) {
  tab.click("5×")
  tab.click(button_of(1))
  expect cuts_until(tab, 397) == feud_cuts[..5]
  tab.click("Pause")
  tab.press("left")
  expect tab.is_visible("Watching floor 1 again")
  tab.type("Rivalry", "10")
  expect tab.is_visible("Retaking floor 1") and not tab.is_visible("Back to the salon")
}

test "a dial that's turned in a replay makes a new floor, which can be watched and retaken" {
  set_time_limit(240s)
  tab = open_salon(after: [calm_floor(1)])
  take_over_from_odette(tab)
  tab.click("Play")
  expect cuts_until(tab, 0) == feud_cuts[5..]
  expect stored_floors(tab).size == 2 and tab.count(css("figure")) == 1
  await_text(tab, "Barnaby")
  expect dials_of(tab) == "3 4" and stored_floors(tab)[0] == calm_floor(1)
  expect captions(tab) == [
    "14 snips, 2 overreactions · mixed settings · retake of 1 from snip 6",
    "17 snips, 0 overreactions · bedsprings, cordial",
  ]

  tab.click(button_of(2))
  expect cuts_until(tab, 460) == feud_cuts[..4] and dials_of(tab) == "10 0"
  expect cuts_until(tab, 333) == feud_cuts[4..6] and dials_of(tab) == "10 10"
  expect cuts_until(tab, 3) == feud_cuts[6..13] and tab.is_visible("Watching floor 2 again")
  tab.click("Nudge the chin left")
  await_text(tab, "Barnaby")
  expect captions(tab)[0].ends_with("mixed settings · meddled · retake of 2 from snip 14")
}

test "a retake doesn't move the queue, even if retakes are all that's left of the frieze" {
  set_time_limit(240s)
  tab = open_salon(after: [calm_floor(1), calm_floor(2)])
  tab.type("Rivalry", "0")
  tab.click("5×")
  tab.click(button_of(1))
  tab.type("Rivalry", "10")
  expect cuts_until(tab, 0) == [62, 74, 70, 96, 109, 93, 91, 51, 9, 32, 37, 8]
  await_text(tab, "Winifred")
  expect dials_of(tab) == "3 0"
  expect captions(tab)[0]
    == "12 snips, 3 overreactions · bedsprings, blood feud · retake of 1 from snip 1"
  tab.reload()
  expect tab.is_visible("Winifred, in the High Court")

  // Of 48 more retakes, the last is made here. The one that it retakes comes down for it.
  frieze = json.decode<Frieze>(tab.stored(:local, "frieze") else "")
  store_frieze(tab, frieze.followed_by(List.filled(47, stored_floors(tab)[2])))
  tab.click("5×")
  tab.click(button_of(3))
  tab.press("right")
  wait(750ms)
  tab.click(button_of(3))
  await_text(tab, "Watching floor 3 again")
  expect not tab.is_visible(button_of(3)) and captions(tab)[0].ends_with("retake of 3 from snip 1")
  tab.reload()
  expect tab.is_visible("Winifred, in the High Court")
}

test "a floor that's chosen during a retake is up next, and the latest choice wins" {
  set_time_limit(240s)
  tab = open_salon(after: [calm_floor(1)])
  hurry_to_the_bow(tab)
  tab.click("Watch again")
  await_text(tab, "Watching floor 1 again")
  tab.click("Nudge the chin right")
  tab.click(button_of(1))
  expect tab.texts(css("figure button")) == ["Watch again", "Up next"]
  tab.click(button_of(2))
  expect tab.texts(css("figure button")) == ["Up next", "Watch again"]
  expect tab.is_visible("Retaking floor 1")

  await_text(tab, "Watching floor 2 again")
  expect tab.is_visible("Barnaby, in the Mermaid") and captions(tab).size == 3
  expect captions(tab)[0].ends_with("meddled · retake of 1 from snip 1")
  await_text(tab, "Winifred")
  expect tally(tab) == [764, 0, 0] and captions(tab).size == 3
}

test "floors that aren't saved can be watched and retaken, and a retake follows its original" {
  set_time_limit(360s)
  first = open_salon()
  first.set_storage_full(true)
  hurry_to_the_bow(first)
  await_text(first, "Barnaby")
  take_over_from_odette(first)
  first.click("Play")
  await_text(first, "Barnaby")
  expect first.texts(css("figcaption em")) == ["not saved", "not saved"]
  expect first.count(css("figure button")) == 2
  first.click(button_of(2))
  first.click("Pause")

  first.set_storage_full(false)
  second = open_salon()
  second.type("Curliness", "10")
  second.click("5×")
  await_text(second, "Barnaby")
  second.click("Pause")
  expect first.is_visible("Watching floor 3 again")
  expect captions(first)[0].ends_with("retake of 2 from snip 6")

  first.click("Back to the salon")
  first.click("Play")
  await_text(first, "Winifred")
  first.click("Pause")
  for tab in [first, second, first] {
    expect tab.texts(css("figcaption strong")).map(title => "{title.cut(',').0}")
      == ["4. Barnaby", "3. Odette", "2. Odette", "1. Odette"]
    expect captions(tab)[1..] == [
      "14 snips, 2 overreactions · mixed settings · retake of 2 from snip 6",
      "17 snips, 0 overreactions · bedsprings, cordial",
      "16 snips, 2 overreactions · bedsprings, prickly",
    ]

    expect tab.count(css("figure button")) == 4 and tab.count(css("figcaption em")) == 0
    tab.reload()
  }
}

// The color in the middle of each stroke.
fn look_at_strokes(tab: BrowserTab, bands: [Band], bed: Bed) -> List<TestColor> {
  colors_at(tab, lay(bands).map(stroke => bed.point(stroke.spots()[stroke.tiles / 2])))
}

fn is_tile(color: TestColor) -> Bool { is_ruby(color) or is_cobalt(color) }

test "a retake lies over a faint outline of all 17 strokes, even during a pause" {
  set_time_limit(120s)
  bands = calm_floor(1).bands
  bed = floor_bed(1400.0, extent_of(bands))
  tab = open_salon(after: [calm_floor(1)])
  wait(250ms)
  bare = look_at_strokes(tab, bands, bed)
  tab.click("5×")
  tab.click("Watch again")
  _ = cuts_until(tab, 397)
  tab.click("Pause")
  wait(250ms)
  expect look_at_strokes(tab, bands, bed)[5..] == bare[5..]

  tab.type("Rivalry", "10")
  wait(250ms)
  colors = look_at_strokes(tab, bands, bed)
  expect colors.size == 17 and colors[..3].all(is_tile)
  for i in 5..17 {
    (color, floor) = (colors[i], bare[i])
    expect not is_tile(color)
    expect if bands[i].cutter == :left { color.g < floor.g - 10 } else { color.r < floor.r - 10 }
  }
}

test "a short retake shares the scale of a long original, and goes to the frieze without it" {
  set_time_limit(240s)
  original = finish(Session(6, Dials { curliness: 0, rivalry: 0 })).floor()
  bed = floor_bed(1400.0, extent_of(original.bands))
  expect bed.width < 6.0
  tab = open_salon(after: [original])
  wait(250ms)
  bare = look_at_strokes(tab, original.bands, bed)
  tab.click("Watch again")
  hurry_to_the_bow(tab)
  tab.click("1×")
  wait(1s)

  bands = stored_floors(tab)[1].bands
  expect 2 * length_of(bands) < length_of(original.bands)
  expect look_at_strokes(tab, bands, bed).all(is_tile)
  expect look_at_strokes(tab, original.bands, bed).last() != bare.last()
  await_text(tab, "Noor")
  wait(250ms)
  expect look_at_strokes(tab, original.bands, bed) == bare
  hung = look_at_frieze(tab)
  tab.reload()
  wait(250ms)
  expect look_at_frieze(tab) == hung
}
