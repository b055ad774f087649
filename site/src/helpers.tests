import json
import test_tabs { BrowserTab, TestColor, becomes_true, css, open_blank_tab, wait }
import ./rules/sides { Side }
import ./salon/dials { Dials }
import ./salon/frieze { Floor, Frieze }
import ./salon/geometry { Point }
import ./salon/helpers { calm_floor, frieze_of, plain_floor, run_salon }
import ./salon/salon { Salon }
import ./salon/stance { height_of_line, snip_in_view }

pub data Screen { width: Int, height: Int, is_touch: Bool = false }

// In a window of this size, a pixel is one of the room's units, and x = 700 is its middle.
const laptop = Screen { width: 1400, height: 820 }

pub const phone = Screen { width: 390, height: 844, is_touch: true }

// The page goes on from the last of these floors. With none, it has whatever other tabs have saved.
pub fn open_salon(after: [Floor] = [], on: Screen = laptop) -> BrowserTab {
  tab = open_blank_tab()
  if on.is_touch { tab.add_touch_screen() }
  tab.resize(on.width, on.height)
  tab.set_frame_rate(4)
  if not after.is_empty() { store_frieze(tab, frieze_of(after)) }
  tab.visit("/")
  tab
}

// An open page hears of this as it would of another tab's save.
pub fn store_frieze(tab: BrowserTab, frieze: Frieze) {
  tab.store(:local, "frieze", json.encode(frieze))
}

pub fn pixel(tab: BrowserTab, x: F64, y: F64) -> (Int, Int, Int) {
  color = tab.color_at(css("#stage"), x, y)
  (color.r, color.g, color.b)
}

// The tiles on the head, and those that Ruby and Cobalt have cut.
pub fn tally(tab: BrowserTab) -> List<Int> {
  tab.texts(css(".tally dd")).map(text => text.to_int() else panic("the tally isn't a number"))
}

pub fn hurry_to_the_bow(tab: BrowserTab) {
  tab.type("Curliness", "10")
  tab.type("Rivalry", "0")
  tab.click("5×")
  expect becomes_true(20s, () => tab.is_visible("Even at last."))
}

// The colors along the middle of the strip's panels, and of each panel below the salon.
pub fn look_at_frieze(tab: BrowserTab) -> List<TestColor> {
  var colors = List.filled_by(35, i => tab.color_at(css("#stage"), 20.0 + 20.0 * F64(i), 31.0))
  for place in 1..=tab.count(css("figure")) {
    canvas = css("figure:nth-child({place}) canvas")
    box = tab.bounding_box(canvas)
    for i in -5..=5 {
      colors.push(tab.color_at(canvas, box.width / 2.0 + 8.0 * F64(i), box.height / 2.0))
    }
  }

  colors
}

pub fn is_ruby(color: TestColor) -> Bool { color.r > color.b + 70 and color.r > color.g + 70 }

pub fn is_cobalt(color: TestColor) -> Bool { color.b > color.r + 70 }

// A page, and a salon of the test's own that keeps in step with it, to say what it should show.
pub data Twin { tab: BrowserTab, salon: Salon, dials: Dials, pace: Int = 1 }

pub fn Twin.new(visit: Int, dials: Dials) -> Twin {
  tab = open_salon(after: [plain_floor(visit - 1)])
  tab.type("Curliness", "{dials.curliness}")
  tab.type("Rivalry", "{dials.rivalry}")
  Twin { tab, salon: Salon(visit), dials }
}

pub fn Twin.set_pace(edit self, pace: Int) {
  @tab.click("{pace}×")
  @pace = pace
}

pub fn Twin.next_frame(edit self) {
  wait(250ms)
  run_salon(edit @salon, 0.25 * F64(@pace), @dials)
}

// The picture's colors at these points of the room, in a window of any size.
pub fn colors_at(tab: BrowserTab, points: [Point]) -> List<TestColor> {
  box = tab.bounding_box(css("#stage"))
  scale = box.height / 820.0
  points.map(at => tab.color_at(css("#stage"), box.width / 2.0 + at.x * scale, at.y * scale))
}

// The most that any of red, green and blue is off.
pub fn difference(color: TestColor, rgb: Int) -> Int {
  (red, green, blue) = (rgb / 0x10000, rgb / 0x100 % 0x100, rgb % 0x100)
  max((color.r - red).abs(), max((color.g - green).abs(), (color.b - blue).abs()))
}

pub fn is_under_bubble(salon: Salon, at: Point) -> Bool {
  Side.all.any(side => {
    speech = salon.speeches.on(side) else return false
    middle = speech.at.y + if speech.at.y < 175.0 { 84.0 } else { -84.0 }
    speech.seconds_left > 0.0
      and (at.x - speech.at.x).abs() < 130.0
      and (at.y - middle).abs() < 32.0
  })
}

// The line has a knob at each end.
pub fn is_under_line(salon: Salon, at: Point) -> Bool {
  snip = snip_in_view(salon.sitting) else return false
  (at.y - height_of_line(snip)).abs() < if at.x.abs() < 290.0 { 4.0 } else { 7.0 }
}

pub fn full_frieze() -> List<Floor> { List.filled_by(48, i => calm_floor(i + 1)) }

// The point of the window that's this share of the way across an element, and halfway down it.
pub fn point_in(tab: BrowserTab, target: Str, share: F64) -> Point {
  box = tab.bounding_box(target)
  Point { x: box.x + share * box.width, y: box.y + box.height / 2.0 }
}

// Puts a finger on a point of the window, and then makes each move, across and down.
pub fn slide_finger(tab: BrowserTab, from: Point, moves: [(Int, Int)]) {
  var at = from, page = tab.bounding_box(css("main"))
  tab.finger_down(css("main"), at.x - page.x, at.y - page.y)
  for (across, down) in moves {
    at = Point { x: at.x + F64(across), y: at.y + F64(down) }
    page = tab.bounding_box(css("main"))
    tab.finger_move(css("main"), at.x - page.x, at.y - page.y)
  }
}

pub fn stored_floors(tab: BrowserTab) -> List<Floor> {
  text = tab.stored(:local, "frieze") else return []
  json.decode<Frieze>(text).panels.map(panel => panel.floor)
}

pub fn captions(tab: BrowserTab) -> List<Text> { tab.texts(css("figcaption span")) }

pub fn button_of(number: Int) -> Text { css("#floor-{number} ~ button") }

pub fn dials_of(tab: BrowserTab) -> Text { "{tab.value("Curliness")} {tab.value("Rivalry")}" }

pub fn await_text(tab: BrowserTab, text: Str) {
  expect becomes_true(200s, () => tab.has_text(css(".tally"), text))
}

// Odette's first visit has this caption, if nobody touches anything.
pub const left_alone = "32 snips, 4 overreactions · wavy, prickly"

// Plays her first visit out at five times the pace, and returns the floor that was stored.
pub fn finish_odette(tab: BrowserTab) -> Floor {
  tab.click("5×")
  await_text(tab, "Barnaby")
  tab.click("Pause")
  stored_floors(tab)[0]
}

// The tiles that each snip takes, from now until this many are left. Snips are more than a frame
// apart, even at five times the pace.
pub fn cuts_until(tab: BrowserTab, left: Int) -> List<Int> {
  var cuts = List<Int>(), before = tally(tab)[0]
  while before > left {
    wait(250ms)
    now = tally(tab)[0]
    expect now <= before
    if now < before { cuts.push(before - now) }
    before = now
  }

  cuts
}
