// Saving floors and reading them back, in the page: when that happens, beside other tabs, and with
// storage that's full or spoiled.
import json
import test_tabs { BrowserTab, TestColor, becomes_true, css, role, wait }
import ./helpers {
  Twin, button_of, hurry_to_the_bow, is_cobalt, is_ruby, look_at_frieze, open_salon, pixel,
  store_frieze, stored_floors, tally,
}
import ./rules/haircut { Band, Enamel }
import ./rules/sides { Side }
import ./salon/dials { Dials, Notch }
import ./salon/frieze { Floor, Frieze, Panel }
import ./salon/helpers as salon_helpers { frieze_of, plain_floor, run_salon }
import ./salon/salon { Salon }
import ./salon/sitters { billing }

with test_tabs

const odette = "Odette, in the Grand Bell"
const barnaby = "Barnaby, in the Mermaid"
const winifred = "Winifred, in the High Court"

fn titles(tab: BrowserTab) -> List<Text> { tab.texts(css("figcaption strong")) }

test "at baldness the whole floor joins the frieze, and the next sitter appears" {
  set_time_limit(120s)
  tab = open_salon()
  whole_head = tally(tab)[0]
  hurry_to_the_bow(tab)
  expect tally(tab)[0] == 0 and tally(tab).sum() == whole_head
  expect tab.count(css("figure")) == 0 and pixel(tab, 3.0, 30.0).0 < 50

  expect becomes_true(3s, () => tab.is_visible("Barnaby, in the Mermaid"))
  expect tally(tab)[1..] == [0, 0] and pixel(tab, 3.0, 30.0) == (0xfb, 0xf4, 0xe4)
  expect tab.attribute(css("figure canvas"), "aria-label") == "A zigzag of {whole_head} tiles"
  expect tab.has_text(css("figcaption"), " snips, 0 overreactions · bedsprings, cordial")

  tab.reload()
  expect tab.texts(css("figcaption strong")) == ["1. Odette, in the Grand Bell"]
  expect tab.is_visible("Barnaby, in the Mermaid")
}

test "someone who leaves at the bow comes back to that floor, and to the next sitter" {
  set_time_limit(120s)
  tab = open_salon()
  hurry_to_the_bow(tab)
  tab.click("Pause")
  tab.reload()
  expect titles(tab) == ["1. {odette}"] and tab.is_visible(barnaby)
  expect tab.attribute(css("figure canvas"), "aria-label") == "A zigzag of 732 tiles"
}

// A viewer may leave after any frame. A twin starts with one floor in its frieze.
test "at every frame, a floor is saved once the head is bald, and shown once it has slid up" {
  set_time_limit(120s)
  (visit, times) = each((1, 1), (2, 2), (3, 5), (4, 2), (5, 5), (6, 5))
  var twin = Twin(visit, Dials { curliness: 10, rivalry: 2 * (visit - 1) })
  twin.set_pace(times)
  while twin.salon.sitting.scene != :gone {
    twin.next_frame()
    floors = stored_floors(twin.tab)[1..].map(floor => (floor.visit, floor.bands))
    if tally(twin.tab)[0] == 0 or twin.salon.sitting.scene == :gone {
      expect floors == [(visit, twin.salon.sitting.head.haircut.bands)]
    } else {
      expect floors.is_empty()
    }

    expect titles(twin.tab).size == if twin.salon.sitting.scene == :gone { 2 } else { 1 }
  }
}

// A first visit, to an empty frieze.
fn first_twin() -> Twin {
  tab = open_salon()
  tab.type("Curliness", "10")
  Twin { tab, salon: Salon(1), dials: Dials { curliness: 10 } }
}

fn later(take ahead: Salon, seconds: F64) -> Salon {
  run_salon(edit ahead, seconds, Dials { curliness: 10 })
  ahead
}

fn play_until(edit twin: Twin, has_come: fn(Salon) -> Bool) {
  twin.set_pace(5)
  while not has_come(later(twin.salon, 1.25)) { twin.next_frame() }

  twin.set_pace(1)
  while not has_come(twin.salon) { twin.next_frame() }
}

fn is_bald(now: Salon) -> Bool { now.sitting.head.haircut.tiles_left() == 0 }

fn captions_and_pictures(tab: BrowserTab) -> (List<Text>, List<TestColor>) {
  wait(250ms)
  (tab.texts(css("figcaption")), look_at_frieze(tab))
}

type Exit = as_clippings_fall | at_the_bow | in_mid_slide

test "a floor that's left early has the picture and caption of one that slid up" {
  set_time_limit(120s)
  exit = each(Exit.as_clippings_fall, Exit.at_the_bow, Exit.in_mid_slide)
  var twin = first_twin()
  play_until(edit twin, now => match exit {
    :as_clippings_fall => is_bald(now)
    :at_the_bow => now.sitting.scene == :bowing
    :in_mid_slide => now.floor_exit() >= 0.5
  })

  twin.tab.click("Pause")
  expect tally(twin.tab)[0] == 0
  expect titles(twin.tab).is_empty() and pixel(twin.tab, 3.0, 30.0).0 < 50
  twin.tab.reload()
  expect titles(twin.tab) == ["1. {odette}"] and twin.tab.is_visible(barnaby)
  left_early = captions_and_pictures(twin.tab)
  twin.tab.store(:local, "frieze", none)
  twin.tab.close()

  twin = first_twin()
  play_until(edit twin, now => now.sitting.scene == :gone)
  expect captions_and_pictures(twin.tab) == left_early
  twin.tab.reload()
  expect captions_and_pictures(twin.tab) == left_early
}

test "a reload just before the last snip starts the haircut over" {
  set_time_limit(120s)
  var twin = first_twin()
  play_until(edit twin, now => is_bald(later(now, 0.25)))
  twin.tab.reload()
  expect titles(twin.tab).is_empty() and twin.tab.is_visible(odette)
  expect tally(twin.tab) == [732, 0, 0]
}

fn numbers(tab: BrowserTab) -> List<Int> {
  titles(tab).map(title => title.cut('.').0.to_int() else panic("a title has no number"))
}

// The floors of this many visits, each unlike its neighbors.
fn varied_floors(count: Size) -> List<Floor> {
  List.filled_by(count, i => {
    visit = i + 1
    band = Band { cutter: Side.all[visit % 2], tiles: List.filled(250, Enamel.all[visit % 3]) }
    plain_floor(visit, bands: [band])
  })
}

fn await_next_sitter(tab: BrowserTab) {
  expect becomes_true(3s, () => tab.is_visible("Just a trim, please."))
}

test "a full frieze keeps its oldest panel until the new floor has slid up" {
  set_time_limit(120s)
  tab = open_salon(after: varied_floors(48))
  (captions, floors) = (tab.texts(css("figcaption")), stored_floors(tab))
  wait(250ms)
  strip = List.filled_by(5, slot => pixel(tab, 140.0 + 280.0 * F64(slot), 31.0))
  hurry_to_the_bow(tab)
  expect tab.texts(css("figcaption")) == captions
  expect List.filled_by(5, slot => pixel(tab, 140.0 + 280.0 * F64(slot), 31.0)) == strip

  if each(false, true) { tab.reload() } else { await_next_sitter(tab) }
  expect numbers(tab) == List.filled_by(48, i => 49 - i)
  expect tab.texts(css("figcaption"))[1..] == captions[..47]
  expect stored_floors(tab)[..47] == floors[1..]
}

test "a tab that's paused at the bow has its floor hung once, before those finished meanwhile" {
  set_time_limit(120s)
  first = open_salon()
  hurry_to_the_bow(first)
  first.click("Pause")

  second = open_salon()
  expect titles(second) == ["1. {odette}"] and second.is_visible(barnaby)
  hurry_to_the_bow(second)
  await_next_sitter(second)
  second.click("Pause")
  expect titles(first) == ["2. {barnaby}"]

  first.click("Play")
  expect becomes_true(3s, () => first.is_visible(barnaby))
  for tab in [first, second] {
    expect titles(tab) == ["2. {barnaby}", "1. {odette}"]
    tab.reload()
    expect titles(tab) == ["2. {barnaby}", "1. {odette}"]
  }
}

test "two tabs that finish at the same moment each add their floor, and both show both" {
  set_time_limit(120s)
  tabs = [open_salon(), open_salon()]
  for tab in tabs {
    tab.type("Curliness", "10")
    tab.click("5×")
  }

  expect becomes_true(20s, () => tabs[0].is_visible("Barnaby, in the Mermaid"))
  expect tabs[1].is_visible("Barnaby, in the Mermaid")
  wait(500ms)
  both: List<Text> = ["2. Odette, in the Grand Bell", "1. Odette, in the Grand Bell"]
  for tab in tabs {
    expect tab.texts(css("figcaption strong")) == both
    tab.reload()
    expect tab.texts(css("figcaption strong")) == both
  }
}

fn looks_the_same_after_a_reload(tab: BrowserTab) -> Bool {
  wait(250ms)
  before = look_at_frieze(tab)
  tab.reload()
  wait(250ms)
  look_at_frieze(tab) == before
}

// Two tabs that save within about a tenth of a second may give their panels one number, and the
// later wins.
test "if another tab's floor replaces this one's, its picture does too" {
  set_time_limit(120s)
  tab = open_salon()
  hurry_to_the_bow(tab)
  expect becomes_true(3s, () => tab.is_visible("1. Odette, in the Grand Bell"))

  band = Band { cutter: :right, tiles: List.filled(250, :pink) }
  store_frieze(tab, frieze_of([plain_floor(3, bands: [band])]))
  expect tab.texts(css("figcaption strong")) == ["1. Winifred, in the High Court"]
  expect looks_the_same_after_a_reload(tab)
}

type Alteration = removed | recolored | reshaped

test "whichever panel changes in storage, and however, the page shows the frieze as it now is" {
  set_time_limit(120s)
  var theirs = Frieze {}
  for visit in 1..=3 {
    band = Band { cutter: :left, tiles: List.filled(250, Enamel.all[visit - 1]) }
    theirs.add(plain_floor(visit, bands: [band]))
  }

  tab = open_salon()
  store_frieze(tab, theirs)
  wait(250ms)
  tab.click("Pause")
  place = each(0..3)
  match each(Alteration.removed, Alteration.recolored, Alteration.reshaped) {
    :removed => theirs.panels.remove_range(place, place + 1)
    :recolored => theirs.panels[place].floor.bands[0].cutter = :right
    :reshaped => theirs.panels[place].floor.bands[0].tiles.truncate(2)
  }

  store_frieze(tab, theirs)
  expect looks_the_same_after_a_reload(tab)
}

// Tells an empty slot, a floor with no tiles, one that Cobalt cut alone and a real one apart.
fn strip_slots(tab: BrowserTab) -> List<Text> {
  List.filled_by(5, slot => {
    left = 280.0 * F64(slot)
    if pixel(tab, left + 10.0, 31.0).0 < 50 { return "empty" }
    middle = List.filled_by(12, i => tab.color_at(css("#stage"), left + 110.0 + 5.0 * F64(i), 31.0))
    if middle.any(is_ruby) { "real" } else if middle.any(is_cobalt) { "blue" } else { "bare" }
  })
}

fn add_floors(tab: BrowserTab, count: Size, bands: List<Band>) {
  theirs = json.decode<Frieze>(tab.stored(:local, "frieze") else `{}`)
  store_frieze(tab, theirs.followed_by(List.filled(count, plain_floor(3, bands: bands))))
}

test "a floor slides to the slot where it stays, if other tabs have saved since its last snip" {
  set_time_limit(120s)
  (older, newer, strip) = each(
    (0, 1, "real blue empty empty empty"),
    (6, 0, "bare bare bare bare real"),
    (6, 2, "bare bare real blue blue"),
    (1, 6, "blue blue blue blue blue"),
  )

  var twin = first_twin()
  add_floors(twin.tab, older, [])
  play_until(edit twin, now => now.floor_exit() > 0.0)
  add_floors(twin.tab, newer, [Band { cutter: :right, tiles: List.filled(250, :pink) }])

  // The slide ends a tenth of a second before the visit does.
  twin.tab.click("Pause")
  twin.tab.set_frame_rate(20)
  wait(250ms)
  twin.tab.click("Play")
  wait(50ms)
  var clock = twin.salon.sitting.clock
  while twin.salon.floor_exit() < 1.0 {
    wait(50ms)
    clock += 0.05
    run_salon(edit twin.salon, clock - twin.salon.sitting.clock, twin.dials)
  }

  expect twin.tab.is_visible(odette) and strip_slots(twin.tab).join(" ") == strip
  wait(250ms)
  expect twin.tab.is_visible(barnaby) and strip_slots(twin.tab).join(" ") == strip
}

fn paused(tab: BrowserTab, curliness: Notch = 10) -> BrowserTab {
  tab.click("Pause")
  tab.type("Curliness", "{curliness}")
  tab.type("Rivalry", "10")
  tab.click("5×")
  tab
}

// Plays a paused tab until its next sitter arrives.
fn play_a_visit(tab: BrowserTab) {
  sitter = tab.texts(css(".tally h2"))
  tab.click("Play")
  expect becomes_true(60s, () => tab.texts(css(".tally h2")) != sitter)
  tab.click("Pause")
}

test "the salon stays open when nothing can be saved" {
  set_time_limit(120s)
  tab = open_salon()
  tab.set_storage_full(true)
  hurry_to_the_bow(tab)
  expect becomes_true(3s, () => tab.is_visible("Barnaby, in the Mermaid"))
  expect tab.count(css("figure")) == 1
}

test "a failed save loses no floor, though another tab saves before the next" {
  set_time_limit(120s)
  first = paused(open_salon())
  first.set_storage_full(true)
  play_a_visit(first)
  first.set_storage_full(false)
  second = paused(open_salon(), curliness: 0)
  play_a_visit(second)
  meanwhile = titles(first)

  for _ in 0..2 { play_a_visit(first) }

  for tab in [second, first, second, first] {
    expect titles(tab) == ["4. {winifred}", "3. {barnaby}", "2. {odette}", "1. {odette}"]
    captions = tab.texts(css("figcaption"))
    expect captions[2].contains("bedsprings") and captions[3].contains("poker straight")
    expect not tab.has_text(css("body"), "not saved")
    tab.reload()
  }

  expect meanwhile == ["2. {odette}", "1. {odette}"]
}

// Takes the visits that should be saved, and those that should be waiting in this tab.
fn expect_frieze(tab: BrowserTab, kept: List<Int>, waiting: List<Int>) {
  visits = kept + waiting
  places = List.filled_by(min(48, visits.size), i => visits.size - 1 - i)
  expect titles(tab) == places.map(place => "{place + 1}. {billing(visits[place])}")
  expect tab.texts(css("figcaption")).map(caption => caption.contains("not saved"))
    == places.map(place => place >= kept.size)
  expect stored_floors(tab).map(floor => floor.visit) == kept[max(0, kept.size - 48)..]
}

// Tab A or B finishes a floor, and a small letter means that storage is full. Each of the four
// comes with floors waiting in neither tab, in A, in B and in both.
const every_turn = "aaBbabAbABbaBAAB"

test "whichever tab finishes, and whenever storage is full, each floor is saved or says it isn't" {
  set_time_limit(360s)
  count = each(0, 40)
  tabs = [paused(open_salon(after: varied_floors(count))), paused(open_salon())]
  var kept = List.filled_by(count, i => Int(i) + 1)
  var waiting = [List<Int>(), List<Int>()], in_chair = [count + 1, count + 1]
  for letter in every_turn.chars {
    (turn, is_full) = (if letter is 'A' | 'a' { 0 } else { 1 }, letter is 'a' | 'b')
    tabs[turn].set_storage_full(is_full)
    play_a_visit(tabs[turn])

    waiting[turn].push(in_chair[turn])
    in_chair[turn] += 1
    if not is_full { kept.append(replace(edit waiting[turn], [])) }
    for i, tab in tabs { expect_frieze(tab, kept, waiting[i]) }
  }
}

fn unsaved_titles(tab: BrowserTab) -> List<Text> {
  tab.texts(css("figcaption"))
    .filter(caption => caption.contains("not saved"))
    .map(caption => "{caption.cut(',').0}")
}

test "floors say that they aren't saved, from the last snip until they are" {
  set_time_limit(120s)
  tab = open_salon()
  tab.set_storage_full(true)
  hurry_to_the_bow(tab)
  expect titles(tab).is_empty()
  expect tab.texts(role(:alert)) == ["1 floor couldn't be saved on this device."]

  tab.click("Pause")
  for _ in 0..2 { play_a_visit(tab) }

  expect unsaved_titles(tab) == ["2. Barnaby", "1. Odette"]
  expect tab.texts(role(:alert)) == ["2 floors couldn't be saved on this device."]

  tab.set_storage_full(false)
  play_a_visit(tab)
  expect titles(tab) == ["3. {winifred}", "2. {barnaby}", "1. {odette}"]
  expect unsaved_titles(tab).is_empty() and tab.count(role(:alert)) == 0
  before = captions_and_pictures(tab)
  tab.reload()
  expect captions_and_pictures(tab) == before
}

test "floors that wait are saved as the viewer leaves, if there's room by then" {
  set_time_limit(120s)
  tab = paused(open_salon())
  tab.set_storage_full(true)
  play_a_visit(tab)
  tab.click("Play")
  hurry_to_the_bow(tab)
  tab.click("Pause")
  tab.set_storage_full(false)
  tab.reload()
  expect titles(tab) == ["2. {barnaby}", "1. {odette}"] and tab.is_visible(winifred)
}

test "a save keeps a floor that the tab never heard of" {
  set_time_limit(120s)
  tab = paused(open_salon())
  tab.store(:local, "frieze", json.encode(frieze_of([plain_floor(3)])), is_heard: false)
  play_a_visit(tab)
  expect titles(tab) == ["2. {odette}", "1. {winifred}"] and stored_floors(tab).size == 2
}

test "the salon goes on from a saved frieze whose counts are as high as they go" {
  set_time_limit(120s)
  floor = plain_floor(Int.max_value() - each(0, 1))
  theirs = Frieze { panels: [Panel { number: Int.max_value(), floor }] }
  tab = open_salon()
  store_frieze(tab, theirs)
  tab.reload()
  hurry_to_the_bow(tab)
  expect becomes_true(3s, () => tab.is_visible("Just a trim, please."))
  expect tab.count(css("figure")) == 2
}

test "a frieze that was saved before bands had a fury still opens" {
  band = `{"cutter":"left","tiles":["mint","pink","butter"]}`
  first = `{"visit":2,"bands":[`
    + band
    + `,{"cutter":"right","tiles":["pink"]}],`
    + `"overreactions":1,"dials":{"curliness":10,"rivalry":10}}`
  second = `{"visit":3,"bands":[` + band + `],"overreactions":0,"dials":null}`
  tab = open_salon()
  panels = `{"number":1,"floor":` + first + `},{"number":2,"floor":` + second + `}`
  tab.store(:local, "frieze", `{"panels":[` + panels + `]}`)
  tab.reload()
  expect tab.texts(css("figcaption > *")) == [
    "2. Winifred, in the High Court",
    "1 snip, 0 overreactions · mixed settings",
    "1. Barnaby, in the Mermaid",
    "2 snips, 1 overreaction · bedsprings, blood feud",
  ]

  expect tab.attribute(css("figure:first-child canvas"), "aria-label") == "A zigzag of 3 tiles"
  expect tab.attribute(css("figure:last-child canvas"), "aria-label") == "A zigzag of 4 tiles"
}

test "a frieze that can't be read is started afresh" {
  tab = open_salon()
  tab.store(:local, "frieze", "a bad hair day")
  tab.reload()
  expect tab.is_visible("Odette, in the Grand Bell")
  expect tab.has_text(css(".gallery"), "Nobody is bald yet.")
}

test "a frieze that can't be read is set aside by the next save" {
  set_time_limit(120s)
  tab = open_salon()
  tab.store(:local, "frieze", "a bad hair day")
  if each(false, true) { tab.reload() }
  play_a_visit(paused(tab))
  expect stored_floors(tab).size == 1 and tab.stored(:local, "frieze.unread") == "a bad hair day"
}

test "floors don't pass for saved once what's stored is erased or spoiled" {
  set_time_limit(120s)
  tab = paused(open_salon(after: varied_floors(2)))
  tab.store(:local, "frieze", "a bad hair day")
  expect unsaved_titles(tab) == ["2. Barnaby", "1. Odette"]
  play_a_visit(tab)
  expect_frieze(tab, [1, 2, 3], [])

  tab.store(:local, "frieze", none)
  expect titles(tab).is_empty()
}

// Starts from a reload, so that the same visit gets the same drag each time.
fn drag_through_a_visit(tab: BrowserTab) {
  tab.reload()
  tab.type("Curliness", "10")
  tab.click("5×")
  tab.point_at(css(".chin"), 100.0, 150.0)
  tab.pointer_down()
  var frame = 0
  while tally(tab)[0] > 0 {
    tab.point_at(css(".chin"), 80.0 + 20.0 * F64(frame % 3), 150.0)
    wait(250ms)
    frame += 1
  }

  tab.pointer_up()
}

// Chromium gives a site 5 MiB, counted in the characters of its keys and values.
fn leave_room_for_frieze(tab: BrowserTab, room: Int) {
  tab.store(:local, "filler", "x".repeat(5 * 1024 * 1024 - "frieze".size - "filler".size - room))
}

test "if there's room for the floors but not every recording, the oldest recordings go" {
  set_time_limit(240s)
  tab = open_salon()
  for _ in 0..3 { drag_through_a_visit(tab) }

  three = tab.stored(:local, "frieze")
  drag_through_a_visit(tab)
  var four = json.decode<Frieze>(tab.stored(:local, "frieze") else "")
  for dropped in [2, 4] {
    for edit panel in four.panels[..dropped] { panel.floor.recording = none }

    tab.store(:local, "frieze", three)
    leave_room_for_frieze(tab, json.encode(four).size)
    drag_through_a_visit(tab)
    expect numbers(tab) == [3, 2, 1] and tab.count(role(:alert)) == 0
    tab.reload()
    expect stored_floors(tab) == four.panels.map(panel => panel.floor)
    expect tab.texts(css("figcaption")).count(caption => caption.contains("meddled")) == 4
    expect unsaved_titles(tab).is_empty()
    expect [4, 3, 2, 1].filter(number => tab.is_visible(button_of(number))) == [4, 3][..4 - dropped]
  }
}

test "no recording is given up for a floor that still wouldn't fit" {
  set_time_limit(120s)
  tab = open_salon()
  drag_through_a_visit(tab)
  one = tab.stored(:local, "frieze") else panic("nothing was saved")
  leave_room_for_frieze(tab, one.size)
  drag_through_a_visit(tab)
  expect tab.stored(:local, "frieze") == one and tab.count(role(:alert)) == 1
}
