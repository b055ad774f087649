// Scrolls, taps and drags, by a finger on the face or a dial.
import test_tabs { BrowserTab, css, wait }
import ./helpers {
  await_text, button_of, cuts_until, dials_of, full_frieze, open_phone_after, point_in,
  slide_finger, stored_floors,
}
import ./rules/haircut { Band }
import ./salon/cue { Move }
import ./salon/dials { Dials }
import ./salon/helpers as salon_helpers { finish }
import ./salon/session { Session }

with test_tabs

const face = css(".chin")

data Swipe { target: Text, share: F64, moves: List<(Int, Int)> }

fn Swipe.make(self, tab: BrowserTab) {
  slide_finger(tab, point_in(tab, @target, @share), @moves)
  tab.finger_up()
}

// A finger makes each move in eight parts, so these set off at 10 pixels up to a part.
const scrolls: List<Swipe> = [
  Swipe { target: face, share: 0.5, moves: [(16, -80), (8, -40)] },
  Swipe { target: face, share: 0.5, moves: [(-32, -80), (-16, -40)] },
  Swipe { target: "Curliness", share: 0.8, moves: [(0, -80), (0, -40)] },
  Swipe { target: "Rivalry", share: 0.8, moves: [(0, -80), (0, -40)] },
]

fn odette_two_seconds_in() -> BrowserTab {
  tab = open_phone_after([])
  wait(2s)
  tab
}

// How many snips she ends with, her first three cuts, and whether her caption says "meddled".
fn finish_odette(tab: BrowserTab) -> (Int, List<Int>, Bool) {
  tab.click("5×")
  await_text(tab, "Barnaby")
  cuts = stored_floors(tab)[0].bands.map(band => Int(band.tiles.size))
  (cuts.size, cuts[..3], tab.has_text(css("figcaption"), "meddled"))
}

test "a swipe up from the face or a dial scrolls the page, and leaves Odette's haircut alone" {
  set_time_limit(240s)
  tab = odette_two_seconds_in()
  scrolls[each(0..4)].make(tab)
  expect tab.bounding_box(css("main")).y < -50.0 and dials_of(tab) == "3 4"
  expect finish_odette(tab) == (32, [40, 28, 20], false)
}

test "those swipes leave a replay a replay, and a full frieze as it is" {
  set_time_limit(240s)
  tab = open_phone_after(full_frieze())
  stored = tab.stored(:local, "frieze")
  tab.click(button_of(1))
  wait(2s)
  for swipe in scrolls {
    tab.scroll_by(css("main"), 0.0, -1000.0)
    swipe.make(tab)
    expect tab.is_visible("Watching floor 1 again") and dials_of(tab) == "10 0"
  }

  tab.click("5×")
  expect cuts_until(tab, 0).size == 17 and tab.is_visible("Back to the salon")
  await_text(tab, "Noor")
  expect tab.stored(:local, "frieze") == stored and tab.count(css("figure")) == 48
}

test "a tap on the left of the face lays the same floor, whichever way the finger slips" {
  set_time_limit(240s)
  tab = odette_two_seconds_in()
  Swipe { target: face, share: 0.25, moves: [each((0, 0), (-5, 0), (-9, 0), (0, -9))] }.make(tab)
  expect finish_odette(tab) == (30, [50, 42, 28], true)
  expect stored_floors(tab)[0].bands == odette_after(:touch(:gentle_nudge(:right)))
}

fn odette_after(move: Move) -> List<Band> {
  var session = Session(1, Dials {})
  session.advance(2.0)
  session.make(move)
  finish(session).floor().bands
}

// At Curliness 3, the knob is about a third of the way along.
const turns: List<Swipe> = [
  Swipe { target: "Curliness", share: 0.98, moves: [] },
  Swipe { target: "Curliness", share: 0.32, moves: [(120, 0)] },
]

const chin_drag = Swipe { target: face, share: 0.5, moves: [(100, -20)] }

test "a finger still drags the chin, and taps or drags a dial" {
  set_time_limit(120s)
  tab = odette_two_seconds_in()
  chin_drag.make(tab)
  expect finish_odette(tab) == (27, [77, 69, 29], true)
  for turn in turns {
    tab.type("Curliness", "3")
    turn.make(tab)
    expect dials_of(tab) == "10 4" and tab.is_visible("bedsprings")
  }
}

test "each of those starts a retake" {
  set_time_limit(120s)
  tab = open_phone_after([finish(Session(1, Dials {})).floor()])
  tab.click("Watch again")
  wait(2s)
  tab.scroll_by(css("main"), 0.0, -1000.0)
  each(chin_drag, turns[0], turns[1]).make(tab)
  expect tab.is_visible("Retaking floor 1")
}
