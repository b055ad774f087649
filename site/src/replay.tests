// Watching a floor again, in the page.
import json
import test_tabs { BrowserTab, TestColor, css, wait }
import ./helpers {
  await_text, button_of, colors_at, cuts_until, dials_of, hurry_to_the_bow, is_cobalt, is_ruby,
  look_at_frieze, open_salon, pixel, stored_floors, tally,
}
import ./paint/floor { extent_of, floor_bed }
import ./rules/zigzag { spots_of }
import ./salon/dials { Dials }
import ./salon/frieze { Floor }
import ./salon/helpers as salon_helpers { calm_floor, finish }
import ./salon/session { Session }

with test_tabs

const calm_cuts = [62, 74, 70, 66, 63, 64, 70, 71, 55, 36, 27, 20, 16, 14, 13, 9, 2]

type Ending = watched_out | left_halfway | nudged_at_the_bow

test "Barnaby waits while Odette is watched again, and lays the floor that he would have" {
  set_time_limit(240s)
  ending = each(Ending.watched_out, Ending.left_halfway, Ending.nudged_at_the_bow)
  tab = open_salon()
  hurry_to_the_bow(tab)
  tab.reload()
  tab.click("5×")
  _ = cuts_until(tab, 665)
  tab.click("Pause")
  expect tab.has_text(css("#commentary"), "Snip 3:") and dials_of(tab) == "3 4"

  tab.click("Watch again")
  expect tab.is_visible("Pause") and dials_of(tab) == "10 0"
  expect tab.is_visible("Watching floor 1 again") and tab.is_visible("Odette, in the Grand Bell")
  if ending == :left_halfway {
    expect cuts_until(tab, 192) == calm_cuts[..8]
    tab.click("Back to the salon")
  } else {
    expect cuts_until(tab, 0) == calm_cuts
    if ending == :nudged_at_the_bow {
      tab.press("left")
      tab.type("Rivalry", "7")
      expect dials_of(tab) == "10 0" and tab.is_visible("Watching floor 1 again")
    }

    await_text(tab, "Barnaby")
  }

  expect tally(tab)[0] == 665 and dials_of(tab) == "3 4"
  expect not tab.is_visible("Back to the salon") and not tab.is_visible("Watching floor 1 again")
  expect tab.count(css("figure")) == 1 and stored_floors(tab).size == 1
  await_text(tab, "Winifred")
  expect stored_floors(tab)[1] == finish(Session(2, Dials {})).floor()
  expect tab.texts(css("figcaption span")) == [
    "28 snips, 3 overreactions · wavy, prickly",
    "17 snips, 0 overreactions · bedsprings, cordial",
  ]
}

// Every third tile of this floor, where it would lie in the salon.
fn look_at_floor(tab: BrowserTab, floor: Floor) -> List<TestColor> {
  bed = floor_bed(1400.0, extent_of(floor.bands))
  colors_at(tab, spots_of(floor.bands).chunks(3).map(spots => bed.point(spots[0])))
}

fn meddle_with_odette(tab: BrowserTab) {
  tab.click("5×")
  for key in ["left", "right"] {
    wait(500ms)
    tab.press(key)
  }

  tab.point_at(css(".chin"), 100.0, 150.0)
  tab.pointer_down()
  for x in [131.0, 77.0, 112.0, 60.0] {
    tab.point_at(css(".chin"), x, 150.0)
    wait(250ms)
  }

  tab.pointer_up()
  tab.type("Curliness", "9")
  wait(500ms)
  tab.click("Pause")
  tab.type("Rivalry", "8")
  tab.click("Play")
}

test "a meddled haircut is the same in another tab, at other paces and another frame rate" {
  set_time_limit(360s)
  first = open_salon()
  meddle_with_odette(first)
  await_text(first, "Even at last.")
  first.click("1×")
  wait(1s)
  first.click("Pause")
  (stored, floor) = (first.stored(:local, "frieze"), stored_floors(first)[0])
  tiles = look_at_floor(first, floor).map(color => (is_ruby(color), is_cobalt(color)))
  cuts = floor.bands.map(band => Int(band.tiles.size))

  second = open_salon()
  second.set_frame_rate(5)
  expect second.has_text(css("figcaption"), "mixed settings · meddled")
  for pace in [1, 2] {
    second.click("{pace}×")
    second.click("Watch again")
    expect dials_of(second) == "3 4"
    expect cuts_until(second, cuts[5..].sum()) == cuts[..5]
    second.click("Pause")
    wait(1s)
    second.click("Play")
    expect cuts_until(second, 0) == cuts[5..] and dials_of(second) == "9 8"

    // The last clippings take about two seconds to set, and the fade begins after four.
    wait(3s / pace)
    expect look_at_floor(second, floor).map(color => (is_ruby(color), is_cobalt(color))) == tiles
    await_text(second, "Barnaby")
    expect second.stored(:local, "frieze") == stored
  }
}

test "a replay's floor fades where it lies, and the strip stays as it is" {
  set_time_limit(120s)
  floor = calm_floor(1)
  tab = open_salon(after: List.filled(5, floor))
  wait(250ms)
  strip = look_at_frieze(tab)[..35]
  tab.click("5×")
  tab.click(button_of(2))
  _ = cuts_until(tab, 0)
  tab.click("1×")

  // The first tile is one of Ruby's, and the bare floor is much greener.
  var greens = List<Int>()
  while tab.is_visible("Watching floor 2 again") {
    greens.push(pixel(tab, 84.0, 755.0).1)
    if greens.size % 4 == 0 { expect look_at_frieze(tab)[..35] == strip }
    wait(250ms)
  }

  expect greens == greens.sorted() and greens[0] + 60 < greens[greens.size - 1]
  expect Set.of(greens).size > 5 and tab.count(css("figure")) == 5
}

test "a floor that's chosen at the bow is up next, until the visit's floor has slid up" {
  set_time_limit(120s)
  tab = open_salon(after: [calm_floor(1)])
  hurry_to_the_bow(tab)
  tab.click("Pause")
  tab.click("Watch again")
  expect tab.texts(css("figure button")) == ["Up next"] and tab.is_visible("Pause")
  expect tab.is_visible("Barnaby, in the Mermaid") and not tab.is_visible("Back to the salon")
  await_text(tab, "Watching floor 1 again")
  expect tab.texts(css("figure button")) == ["Watch again", "Watch again"]
  expect tab.bounding_box(css("#stage")).y == 0.0
  tab.click("Back to the salon")
  expect tab.is_visible("Winifred, in the High Court") and tally(tab) == [764, 0, 0]
}

test "going back during a pause shows the waiting visit, still paused" {
  tab = open_salon(after: [calm_floor(1)])
  wait(2s)
  barnaby = pixel(tab, 725.0, 310.0)
  tab.click("Watch again")
  wait(2s)
  tab.click("Pause")
  expect pixel(tab, 725.0, 310.0) != barnaby
  tab.click("Back to the salon")
  wait(250ms)
  expect pixel(tab, 725.0, 310.0) == barnaby and tab.is_visible("Play")
}

test "floors that were saved without a recording, or whose recording is spoiled, have no button" {
  set_time_limit(240s)
  floor = `{"visit":6,"bands":[{"cutter":"left","tiles":["mint"]}],"overreactions":0}`
  panels = List.filled_by(48, i => "\{\"number\":{i + 1},\"floor\":{floor}\}")
  tab = open_salon()
  tab.store(:local, "frieze", `{"panels":[` + panels.join(",") + `]}`)
  tab.reload()
  expect tab.texts(css("figcaption span"))
    == List.filled(48, "1 snip, 0 overreactions · mixed settings")
  expect tab.count(css("figure button")) == 0

  hurry_to_the_bow(tab)
  await_text(tab, "Just a trim, please.")
  expect tab.count(css("figure button")) == 1 and tab.is_visible(button_of(49))
  captions = tab.texts(css("figcaption > :not(button)"))

  text = tab.stored(:local, "frieze") else panic("nothing was saved")
  recording = json.encode(stored_floors(tab)[47].recording?.text else "")
  for junk in [`{"a":7}`, recording[..recording.size - 5] + `"`] {
    tab.store(:local, "frieze", text.replace(recording, junk))
    tab.reload()
    expect tab.texts(css("figcaption > *")) == captions and captions.size == 96
  }
}
