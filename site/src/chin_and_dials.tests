// Moving the chin and turning the dials in the page, by key, button, mouse and finger. The chin
// comes first, then the dials, and then fingers, which go by one rule on both.
import test_tabs { BrowserTab, css, wait }
import ./helpers {
  await_text, button_of, captions, cuts_until, dials_of, finish_odette, full_frieze, left_alone,
  open_salon, phone, pixel, point_in, slide_finger, stored_floors, tally,
}
import ./rules/sides { Side }
import ./salon/chin { Touch }
import ./salon/frieze { Floor }
import ./salon/geometry { Point }
import ./salon/helpers as salon_helpers { nudges, odette_after }
import ./salon/recording { Recording }

with test_tabs

const face = css(".chin")

fn two_seconds_in(tab: BrowserTab) -> BrowserTab {
  wait(2s)
  tab
}

// How many snips Odette ends with, her first three cuts, and whether her caption says "meddled".
fn outcome(tab: BrowserTab) -> (Int, List<Int>, Bool) {
  cuts = finish_odette(tab).bands.map(band => Int(band.tiles.size))
  (cuts.size, cuts[..3], tab.has_text(css("figcaption"), "meddled"))
}

// This is Ruby's. Pushing the chin to the right lowers her side, so she takes more.
fn first_cut(tab: BrowserTab) -> Int { tally(tab)[1] }

fn drag_chin_right(tab: BrowserTab) {
  tab.point_at(face, 100.0, 150.0)
  tab.pointer_down()
  tab.point_at(face, 130.0, 150.0)
}

test "poking the left of the chin pushes it right, and the hint goes" {
  set_time_limit(120s)
  (alone, poked) = (open_salon(), open_salon())
  wait(2250ms)
  poked.point_at(face, 60.0, 150.0)
  poked.pointer_down()
  poked.pointer_up()
  wait(1s)
  expect (first_cut(alone), first_cut(poked)) == (40, 53)
  expect alone.is_visible("‹ nudge ›") and not poked.is_visible("‹ nudge ›")
}

// The face is 213 pixels wide.
test "the mouse pokes until it has gone more than a twenty-fifth of the face sideways" {
  set_time_limit(120s)
  (across, down, snips, first_cuts) = each(
    (-8.0, 0.0, 30, [50, 42, 28]),
    (0.0, 40.0, 30, [50, 42, 28]),
    (-9.0, 0.0, 31, [34, 18, 13]),
  )

  tab = two_seconds_in(open_salon())
  tab.point_at(face, 60.0, 150.0)
  tab.pointer_down()
  tab.point_at(face, 60.0 + across, 150.0 + down)
  tab.pointer_up()
  expect outcome(tab) == (snips, first_cuts, true)
}

test "a right click, or an arrow key with Ctrl, Alt or Shift, leaves the chin alone" {
  set_time_limit(120s)
  tab = two_seconds_in(open_salon())
  tab.right_click(face)
  for keys in ["ctrl+left", "alt+right", "shift+left"] { tab.press(keys) }

  expect finish_odette(tab) == odette_after([]).floor() and captions(tab) == [left_alone]
}

test "the face follows the drag, so Odette's lips end up right of the middle" {
  tab = open_salon()
  drag_chin_right(tab)
  wait(2s)
  expect pixel(tab, 723.0, 362.0).1 < 100 and pixel(tab, 677.0, 362.0).1 > 170
}

test "a dragged chin stays put until it's let go" {
  set_time_limit(120s)
  (alone, held, released) = (open_salon(), open_salon(), open_salon())
  drag_chin_right(held)
  drag_chin_right(released)
  released.pointer_up()
  released.point_at(face, 160.0, 150.0)
  wait(3250ms)
  expect first_cut(held) > first_cut(alone) + 15
  expect first_cut(released) < first_cut(alone) + 5
}

test "a touch that the browser cancels lets go of the chin" {
  set_time_limit(120s)
  (alone, touched) = (open_salon(), open_salon())
  touched.finger_down(face, 100.0, 150.0)
  touched.finger_move(face, 140.0, 150.0)
  touched.cancel_touch()
  wait(3250ms)
  expect not touched.is_visible("‹ nudge ›")
  expect first_cut(touched) < first_cut(alone) + 5
}

fn take_step_of_drag(tab: BrowserTab, step: Int) {
  x = 100.0 + 20.0 * F64(step)
  if step == 0 { tab.finger_down(face, x, 150.0) } else { tab.finger_move(face, x, 150.0) }
}

test "a drag does just the same, whenever a second finger or the mouse pokes the face during it" {
  set_time_limit(240s)
  (dragged, poked) = (open_salon(), open_salon())
  (poke_after, is_mouse) = (each(0..3), each(false, true))
  for step in 0..3 {
    for tab in [dragged, poked] { take_step_of_drag(tab, step) }
    if step != poke_after { continue }
    if is_mouse {
      poked.click(face)
    } else {
      poked.finger_down(face, 60.0, 60.0, finger: 2)
      poked.finger_up(finger: 2)
    }
  }

  // Left alone, Ruby takes 40.
  wait(3250ms)
  expect first_cut(poked) == first_cut(dragged) and first_cut(dragged) > 55
}

test "the button and the arrow key nudge alike, but a slider keeps its own arrows" {
  set_time_limit(120s)
  (alone, clicked, pressed, sliding) = (open_salon(), open_salon(), open_salon(), open_salon())
  wait(2250ms)
  clicked.click("Nudge the chin right")
  pressed.press("right")
  sliding.press_in("Rivalry", "right")
  wait(1s)
  expect (first_cut(alone), first_cut(clicked), first_cut(pressed)) == (40, 53, 53)
  expect first_cut(sliding) == first_cut(alone) and sliding.value("Rivalry") == "5"
}

test "nudges aren't saved up during a pause" {
  set_time_limit(120s)
  (alone, paused) = (open_salon(), open_salon())
  wait(2250ms)
  paused.press("p")
  paused.press("right")
  expect paused.is_disabled("Nudge the chin right")
  paused.press("p")
  wait(1s)
  expect first_cut(paused) == first_cut(alone)
}

type Way = key | button | poke

test "a key, a button and a poke all lay the same floor, either way" {
  set_time_limit(120s)
  (side, snips) = each((Side.right, 30), (Side.left, 33))
  tab = two_seconds_in(open_salon())
  match each(Way.key, Way.button, Way.poke) {
    :key => tab.press(side.name)
    :button => tab.click("Nudge the chin {side.name}")
    :poke => {
      tab.point_at(face, tab.bounding_box(face).width * (0.5 - 0.2 * side.sign), 150.0)
      tab.pointer_down()
      tab.pointer_up()
    }
  }

  expect finish_odette(tab).bands == odette_after(nudges(side, 1)).floor().bands
  caption = tab.texts(css("figcaption span"))[0]
  expect caption.starts_with("{snips} snips") and caption.ends_with(" · meddled")
}

test "five presses go as far as a drag does, and no further than four" {
  set_time_limit(120s)
  tab = two_seconds_in(open_salon())
  if each(false, true) {
    tab.point_at(face, 20.0, 150.0)
    tab.pointer_down()
    tab.point_at(face, 160.0, 150.0)
    tab.pointer_up()
  } else {
    for _ in 0..5 { tab.press("right") }
  }

  expect finish_odette(tab).bands == odette_after(nudges(:right, 4)).floor().bands
  expect tab.has_text(css("figcaption"), "27 snips")
}

// The version before the gentle nudge made this recording, and laid these cuts from it.
const old_recording = "3801586679 pQJfGEvdwTFDgiTQm9gEAwDBUeDBHUDABlUZAALBUeDBHUDAOv4ZAATBUeDBHUDA"
  + "Ov4ZAATBUeDBHUDABlUZAA0="

const old_cuts = [
  63, 59, 40, 33, 22, 15, 23, 25, 14, 37, 47, 26, 18, 16, 14, 11, 38, 51, 34, 30, 26, 20, 18, 28,
  21, 3,
]

test "an old floor replays with its stronger nudges, and a retake of it has both kinds" {
  set_time_limit(240s)
  (right, left) = (Touch.shove(:right), Touch.shove(:left))
  floor = odette_after([(2.0, right), (4.0, left), (4.0, left), (13.0, right)]).floor()
  tab = open_salon(after: [Floor { ..floor, recording: Recording { text: old_recording } }])
  tab.click("5×")
  tab.click("Watch again")
  expect cuts_until(tab, 0) == old_cuts
  await_text(tab, "Barnaby")

  tab.click("1×")
  tab.click("Watch again")
  wait(3500ms)
  tab.press("left")
  tab.click("5×")
  await_text(tab, "Barnaby")
  retake = odette_after([(2.0, right), (3.5, :gentle_nudge(:left))]).floor().bands
  expect stored_floors(tab)[1].bands == retake and retake[0].tiles.size == 63

  tab.reload()
  tab.click("5×")
  tab.click(button_of(2))
  expect cuts_until(tab, 0) == retake.map(band => Int(band.tiles.size))
}

test "each dial has a word for each notch" {
  tab = open_salon()
  words = [
    (0, 0, "poker straight", "cordial"),
    (1, 3, "wavy", "frosty"),
    (4, 6, "curly", "prickly"),
    (7, 9, "corkscrew", "bitter"),
    (10, 10, "bedsprings", "blood feud"),
  ]

  for (lowest, highest, curliness, rivalry) in words {
    for notch in lowest..=highest {
      for dial in ["Curliness", "Rivalry"] { tab.type(dial, "{notch}") }
      expect tab.texts(css("label em")) == [curliness, rivalry]
    }
  }
}

test "a dial that's turned and turned back between two snips doesn't make the settings mixed" {
  set_time_limit(120s)
  tab = open_salon()
  wait(3s)
  tab.type("Rivalry", "10")
  expect tab.has_text(css("#commentary"), "Snip 1:")
  wait(500ms)
  tab.type("Rivalry", "4")
  expect tab.has_text(css("#commentary"), "Snip 1:")
  _ = finish_odette(tab)
  expect captions(tab) == [left_alone]
}

test "curlier hair loses more to the same first snip" {
  wavy = open_salon()
  curly = open_salon()
  curly.type("Curliness", "10")
  expect curly.texts(css("label em")) == ["bedsprings", "prickly"]
  wait(3500ms)
  expect tally(curly)[1] > tally(wavy)[1] > 0
}

test "rivals overreact where cordial cutters don't" {
  cordial = open_salon()
  feuding = open_salon()
  cordial.type("Rivalry", "0")
  feuding.type("Rivalry", "10")
  expect feuding.texts(css("label em")) == ["wavy", "blood feud"]
  wait(7250ms)
  expect feuding.is_visible("Cobalt overreacts!") and not cordial.is_visible("Cobalt overreacts!")
}

data Swipe { target: Text, share: F64, moves: List<(Int, Int)> }

fn Swipe.make(self, tab: BrowserTab) {
  slide_finger(tab, point_in(tab, @target, @share), @moves)
  tab.finger_up()
}

// A finger makes each move in eight parts, so these set off at 10 pixels up to a part.
const scrolls: List<Swipe> = [
  Swipe { target: face, share: 0.5, moves: [(16, -80), (8, -40)] },
  Swipe { target: face, share: 0.5, moves: [(-32, -80), (-16, -40)] },
  Swipe { target: "Curliness", share: 0.8, moves: [(0, -80), (0, -40)] },
  Swipe { target: "Rivalry", share: 0.8, moves: [(0, -80), (0, -40)] },
]

test "a swipe up from the face or a dial scrolls the page, and leaves Odette's haircut alone" {
  set_time_limit(240s)
  tab = two_seconds_in(open_salon(on: phone))
  scrolls[each(0..4)].make(tab)
  expect tab.bounding_box(css("main")).y < -50.0 and dials_of(tab) == "3 4"
  expect outcome(tab) == (32, [40, 28, 20], false)
}

test "those swipes leave a replay a replay, and a full frieze as it is" {
  set_time_limit(240s)
  tab = open_salon(after: full_frieze(), on: phone)
  stored = tab.stored(:local, "frieze")
  tab.click(button_of(1))
  wait(2s)
  for swipe in scrolls {
    tab.scroll_by(css("main"), 0.0, -1000.0)
    swipe.make(tab)
    expect tab.is_visible("Watching floor 1 again") and dials_of(tab) == "10 0"
  }

  tab.click("5×")
  expect cuts_until(tab, 0).size == 17 and tab.is_visible("Back to the salon")
  await_text(tab, "Noor")
  expect tab.stored(:local, "frieze") == stored and tab.count(css("figure")) == 48
}

test "a tap on the left of the face lays the same floor, whichever way the finger slips" {
  set_time_limit(240s)
  tab = two_seconds_in(open_salon(on: phone))
  Swipe { target: face, share: 0.25, moves: [each((0, 0), (-5, 0), (-9, 0), (0, -9))] }.make(tab)
  expect outcome(tab) == (30, [50, 42, 28], true)
  expect stored_floors(tab)[0].bands == odette_after(nudges(:right, 1)).floor().bands
}

// At Curliness 3, the knob is about a third of the way along.
const turns: List<Swipe> = [
  Swipe { target: "Curliness", share: 0.98, moves: [] },
  Swipe { target: "Curliness", share: 0.32, moves: [(120, 0)] },
]

const chin_drag = Swipe { target: face, share: 0.5, moves: [(100, -20)] }

test "a finger still drags the chin, and taps or drags a dial" {
  set_time_limit(120s)
  tab = two_seconds_in(open_salon(on: phone))
  chin_drag.make(tab)
  expect outcome(tab) == (27, [77, 69, 29], true)
  for turn in turns {
    tab.type("Curliness", "3")
    turn.make(tab)
    expect dials_of(tab) == "10 4" and tab.is_visible("bedsprings")
  }
}

test "each of those starts a retake" {
  set_time_limit(120s)
  tab = open_salon(after: [odette_after([]).floor()], on: phone)
  tab.click("Watch again")
  wait(2s)
  tab.scroll_by(css("main"), 0.0, -1000.0)
  each(chin_drag, turns[0], turns[1]).make(tab)
  expect tab.is_visible("Retaking floor 1")
}

test "in a paused replay, a tap on a dial takes over, and a tap on the face doesn't" {
  set_time_limit(120s)
  tab = open_salon(on: phone)
  _ = finish_odette(tab)
  tab.click("1×")
  tab.click("Watch again")
  wait(2s)
  tab.click("Pause")
  tab.tap(face)
  expect tab.is_visible("Watching floor 1 again")
  Swipe { target: "Rivalry", share: 0.98, moves: [] }.make(tab)
  expect tab.is_visible("Retaking floor 1") and tab.is_visible("Play")

  tab.click("Play")
  tab.click("5×")
  await_text(tab, "Barnaby")
  expect captions(tab)[0]
    == "19 snips, 6 overreactions · wavy, blood feud · retake of 1 from snip 1"
}

// Short ones and long, up and down, as far as the diagonal, and some that then veer or come back.
const upright_paths: List<List<(Int, Int)>> = [
  [(0, -11)],
  [(8, 8)],
  [(-9, -10)],
  [(-40, 40)],
  [(39, -40)],
  [(9, 0), (-9, -40)],
  [(0, 12), (40, 0)],
  [(0, -12), (0, 12)],
]

test "a finger that sets off up or down starts no retake, wherever it lands and however it goes on" {
  set_time_limit(480s)
  tab = open_salon(after: [odette_after([]).floor()], on: phone)
  tab.click("Watch again")
  wait(2s)
  tab.scroll_by(css("main"), 0.0, -1000.0)
  for box in tab.bounding_boxes(css("#stage, .chin, .chin span, label span, input")) {
    for share in [0.15, 0.8] {
      for path in upright_paths {
        slide_finger(tab, Point { x: box.x + share * box.width, y: box.y + box.height / 2.0 }, path)
        tab.finger_up()
        expect tab.is_visible("Watching floor 1 again") and dials_of(tab) == "3 4"
        if tab.bounding_box(css("main")).y < 0.0 { tab.scroll_by(css("main"), 0.0, -1000.0) }
      }
    }
  }
}

// How far each finger goes, across and down. A tap is within 10 pixels, and a drag is beyond that
// and more sideways than upright.
const slips: List<(Int, Int)> = [(10, 0), (-10, 0), (0, 10), (-6, -8), (8, 6), (0, 0)]
const drags: List<(Int, Int)> = [(11, 0), (-11, 0), (9, -8), (-31, 30)]

fn place_of_knob(tab: BrowserTab, dial: Str, steps: fn()) -> Text {
  tab.type(dial, "0")
  steps()
  tab.attribute(dial, "aria-valuetext") else panic("a dial says where it is")
}

test "a finger sets a dial as a click would: where it landed if it slips, or where a drag ends" {
  set_time_limit(240s)
  tab = open_salon(on: phone)
  dial = each("Curliness", "Rivalry")
  for i, (across, down) in slips + drags {
    from = point_in(tab, dial, 0.25 + 0.07 * F64(i))
    x = from.x - tab.bounding_box(dial).x + if i < slips.size { 0.0 } else { F64(across) }
    clicked = place_of_knob(tab, dial, () => {
      tab.point_at(dial, x, 5.0)
      tab.pointer_down()
      tab.pointer_up()
    })

    touched = place_of_knob(tab, dial, () => {
      slide_finger(tab, from, [(across, down)])
      tab.finger_up()
    })

    expect touched == clicked and clicked.starts_with("{tab.value(dial)},")
  }
}

// What a floor's recording has of the chin, with how many pixels each drag had gone when it let go.
fn touches_in(floor: Floor, face_width: F64) -> List<Text> {
  var touches = List<Text>(), pixels = 0.0
  for cue in floor.cues() else panic("the floor has no recording") {
    match cue.move {
      :touch(:gentle_nudge(side)) => touches.push("nudge {side.name}")
      :touch(:hold(shift)) => pixels = shift * face_width
      :touch(:let_go) => touches.push("drag {pixels.to_fixed(0)}")
      else => {}
    }
  }

  touches
}

test "a finger on the face is a poke if it slips, and a drag from where it landed if it goes on" {
  set_time_limit(240s)
  tab = two_seconds_in(open_salon(on: phone))
  var expected = List<Text>()

  // These land so near the middle that some slip across it.
  for (share, away) in [(0.46, "right"), (0.54, "left")] {
    for move in slips + drags { Swipe { target: face, share, moves: [move] }.make(tab) }
    expected += slips.map(_ => "nudge {away}") + drags.map(((across, _)) => "drag {across}")
  }

  expect touches_in(finish_odette(tab), tab.bounding_box(face).width) == expected
}

test "a dial follows only its first finger, and the mouse and the keys still work after it" {
  tab = open_salon(on: phone)
  width = tab.bounding_box("Rivalry").width
  tab.finger_down("Rivalry", 0.5 * width, 5.0)
  tab.finger_down("Rivalry", 0.1 * width, 5.0, finger: 2)
  tab.finger_up(finger: 2)
  expect dials_of(tab) == "3 4"
  tab.finger_move("Rivalry", width, 5.0)
  tab.finger_up()
  expect dials_of(tab) == "3 10"

  tab.tap("Curliness")
  tab.press("right")
  expect dials_of(tab) == "6 10"

  tab.point_at("Rivalry", width - 8.0, 5.0)
  tab.pointer_down()
  tab.point_at("Rivalry", 0.5 * width, 60.0)
  expect dials_of(tab) == "6 5"
  tab.point_at("Rivalry", 0.0, 60.0)
  tab.pointer_up()
  expect tab.texts(css("label em")) == ["curly", "cordial"]
}
