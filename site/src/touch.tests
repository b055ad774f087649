// Scrolls, taps and drags, by a finger on the face or a dial.
import test_tabs { BrowserTab, css, wait }
import ./helpers {
  await_text, button_of, cuts_until, dials_of, finish_odette, full_frieze, open_salon, phone,
  point_in, slide_finger, stored_floors,
}
import ./rules/haircut { Band }
import ./salon/cue { Move }
import ./salon/dials { Dials }
import ./salon/frieze { Floor }
import ./salon/geometry { Point }
import ./salon/helpers as salon_helpers { nudges, odette_after }
import ./salon/session { Session }

with test_tabs

const face = css(".chin")

data Swipe { target: Text, share: F64, moves: List<(Int, Int)> }

fn Swipe.make(self, tab: BrowserTab) {
  slide_finger(tab, point_in(tab, @target, @share), @moves)
  tab.finger_up()
}

// A finger makes each move in eight parts, so these set off at 10 pixels up to a part.
const scrolls: List<Swipe> = [
  Swipe { target: face, share: 0.5, moves: [(16, -80), (8, -40)] },
  Swipe { target: face, share: 0.5, moves: [(-32, -80), (-16, -40)] },
  Swipe { target: "Curliness", share: 0.8, moves: [(0, -80), (0, -40)] },
  Swipe { target: "Rivalry", share: 0.8, moves: [(0, -80), (0, -40)] },
]

fn odette_two_seconds_in() -> BrowserTab {
  tab = open_salon(on: phone)
  wait(2s)
  tab
}

// How many snips Odette ends with, her first three cuts, and whether her caption says "meddled".
fn outcome(tab: BrowserTab) -> (Int, List<Int>, Bool) {
  cuts = finish_odette(tab).bands.map(band => Int(band.tiles.size))
  (cuts.size, cuts[..3], tab.has_text(css("figcaption"), "meddled"))
}

test "a swipe up from the face or a dial scrolls the page, and leaves Odette's haircut alone" {
  set_time_limit(240s)
  tab = odette_two_seconds_in()
  scrolls[each(0..4)].make(tab)
  expect tab.bounding_box(css("main")).y < -50.0 and dials_of(tab) == "3 4"
  expect outcome(tab) == (32, [40, 28, 20], false)
}

test "those swipes leave a replay a replay, and a full frieze as it is" {
  set_time_limit(240s)
  tab = open_salon(after: full_frieze(), on: phone)
  stored = tab.stored(:local, "frieze")
  tab.click(button_of(1))
  wait(2s)
  for swipe in scrolls {
    tab.scroll_by(css("main"), 0.0, -1000.0)
    swipe.make(tab)
    expect tab.is_visible("Watching floor 1 again") and dials_of(tab) == "10 0"
  }

  tab.click("5×")
  expect cuts_until(tab, 0).size == 17 and tab.is_visible("Back to the salon")
  await_text(tab, "Noor")
  expect tab.stored(:local, "frieze") == stored and tab.count(css("figure")) == 48
}

test "a tap on the left of the face lays the same floor, whichever way the finger slips" {
  set_time_limit(240s)
  tab = odette_two_seconds_in()
  Swipe { target: face, share: 0.25, moves: [each((0, 0), (-5, 0), (-9, 0), (0, -9))] }.make(tab)
  expect outcome(tab) == (30, [50, 42, 28], true)
  expect stored_floors(tab)[0].bands == odette_after(nudges(:right, 1)).floor().bands
}

// At Curliness 3, the knob is about a third of the way along.
const turns: List<Swipe> = [
  Swipe { target: "Curliness", share: 0.98, moves: [] },
  Swipe { target: "Curliness", share: 0.32, moves: [(120, 0)] },
]

const chin_drag = Swipe { target: face, share: 0.5, moves: [(100, -20)] }

test "a finger still drags the chin, and taps or drags a dial" {
  set_time_limit(120s)
  tab = odette_two_seconds_in()
  chin_drag.make(tab)
  expect outcome(tab) == (27, [77, 69, 29], true)
  for turn in turns {
    tab.type("Curliness", "3")
    turn.make(tab)
    expect dials_of(tab) == "10 4" and tab.is_visible("bedsprings")
  }
}

test "each of those starts a retake" {
  set_time_limit(120s)
  tab = open_salon(after: [odette_after([]).floor()], on: phone)
  tab.click("Watch again")
  wait(2s)
  tab.scroll_by(css("main"), 0.0, -1000.0)
  each(chin_drag, turns[0], turns[1]).make(tab)
  expect tab.is_visible("Retaking floor 1")
}

// Short ones and long, up and down, as far as the diagonal, and some that then veer or come back.
const upright_paths: List<List<(Int, Int)>> = [
  [(0, -11)],
  [(8, 8)],
  [(-9, -10)],
  [(-40, 40)],
  [(39, -40)],
  [(9, 0), (-9, -40)],
  [(0, 12), (40, 0)],
  [(0, -12), (0, 12)],
]

test "a finger that sets off up or down starts no retake, wherever it lands and however it goes on" {
  set_time_limit(480s)
  tab = open_salon(after: [odette_after([]).floor()], on: phone)
  tab.click("Watch again")
  wait(2s)
  tab.scroll_by(css("main"), 0.0, -1000.0)
  for box in tab.bounding_boxes(css("#stage, .chin, .chin span, label span, input")) {
    for share in [0.15, 0.8] {
      for path in upright_paths {
        slide_finger(tab, Point { x: box.x + share * box.width, y: box.y + box.height / 2.0 }, path)
        tab.finger_up()
        expect tab.is_visible("Watching floor 1 again") and dials_of(tab) == "3 4"
        if tab.bounding_box(css("main")).y < 0.0 { tab.scroll_by(css("main"), 0.0, -1000.0) }
      }
    }
  }
}

// How far each finger goes, across and down. A tap is within 10 pixels, and a drag is beyond that
// and more sideways than upright.
const slips: List<(Int, Int)> = [(10, 0), (-10, 0), (0, 10), (-6, -8), (8, 6), (0, 0)]
const drags: List<(Int, Int)> = [(11, 0), (-11, 0), (9, -8), (-31, 30)]

fn place_of_knob(tab: BrowserTab, dial: Str, steps: fn()) -> Text {
  tab.type(dial, "0")
  steps()
  tab.attribute(dial, "aria-valuetext") else panic("a dial says where it is")
}

test "a finger sets a dial as a click would: where it landed if it slips, or where a drag ends" {
  set_time_limit(240s)
  tab = open_salon(on: phone)
  dial = each("Curliness", "Rivalry")
  for i, (across, down) in slips + drags {
    from = point_in(tab, dial, 0.25 + 0.07 * F64(i))
    x = from.x - tab.bounding_box(dial).x + if i < slips.size { 0.0 } else { F64(across) }
    clicked = place_of_knob(tab, dial, () => {
      tab.point_at(dial, x, 5.0)
      tab.pointer_down()
      tab.pointer_up()
    })

    touched = place_of_knob(tab, dial, () => {
      slide_finger(tab, from, [(across, down)])
      tab.finger_up()
    })

    expect touched == clicked and clicked.starts_with("{tab.value(dial)},")
  }
}

// What a floor's recording has of the chin, with how many pixels each drag had gone when it let go.
fn touches_in(floor: Floor, face_width: F64) -> List<Text> {
  var touches = List<Text>(), pixels = 0.0
  for cue in floor.cues() else panic("the floor has no recording") {
    match cue.move {
      :touch(:gentle_nudge(side)) => touches.push("nudge {side.name}")
      :touch(:hold(shift)) => pixels = shift * face_width
      :touch(:let_go) => touches.push("drag {pixels.to_fixed(0)}")
      else => {}
    }
  }

  touches
}

test "a finger on the face is a poke if it slips, and a drag from where it landed if it goes on" {
  set_time_limit(240s)
  tab = odette_two_seconds_in()
  var expected = List<Text>()

  // These land so near the middle that some slip across it.
  for (share, away) in [(0.46, "right"), (0.54, "left")] {
    for move in slips + drags { Swipe { target: face, share, moves: [move] }.make(tab) }
    expected += slips.map(_ => "nudge {away}") + drags.map(((across, _)) => "drag {across}")
  }

  expect touches_in(finish_odette(tab), tab.bounding_box(face).width) == expected
}

test "a dial follows only its first finger, and the mouse and the keys still work after it" {
  tab = open_salon(on: phone)
  width = tab.bounding_box("Rivalry").width
  tab.finger_down("Rivalry", 0.5 * width, 5.0)
  tab.finger_down("Rivalry", 0.1 * width, 5.0, finger: 2)
  tab.finger_up(finger: 2)
  expect dials_of(tab) == "3 4"
  tab.finger_move("Rivalry", width, 5.0)
  tab.finger_up()
  expect dials_of(tab) == "3 10"

  tab.tap("Curliness")
  tab.press("right")
  expect dials_of(tab) == "6 10"

  tab.point_at("Rivalry", width - 8.0, 5.0)
  tab.pointer_down()
  tab.point_at("Rivalry", 0.5 * width, 60.0)
  expect dials_of(tab) == "6 5"
  tab.point_at("Rivalry", 0.0, 60.0)
  tab.pointer_up()
  expect tab.texts(css("label em")) == ["curly", "cordial"]
}
