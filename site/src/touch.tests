// Scrolls, taps and drags, by a finger on the face or a dial.
import test_tabs { BrowserTab, css, wait }
import ./helpers {
  await_text, button_of, cuts_until, dials_of, full_frieze, open_phone_after, point_in,
  slide_finger, stored_floors,
}

with test_tabs

const face = css(".chin")

data Swipe { target: Text, share: F64, moves: List<(Int, Int)> }

fn Swipe.make(self, tab: BrowserTab) {
  slide_finger(tab, point_in(tab, @target, @share), @moves)
  tab.finger_up()
}

// A finger makes each move in eight parts, so these set off at 10 pixels up to a part.
const scrolls: List<Swipe> = [
  Swipe { target: face, share: 0.5, moves: [(16, -80), (8, -40)] },
  Swipe { target: face, share: 0.5, moves: [(-32, -80), (-16, -40)] },
  Swipe { target: "Curliness", share: 0.8, moves: [(0, -80), (0, -40)] },
  Swipe { target: "Rivalry", share: 0.8, moves: [(0, -80), (0, -40)] },
]

fn odette_two_seconds_in() -> BrowserTab {
  tab = open_phone_after([])
  wait(2s)
  tab
}

// How many snips she ends with, her first three cuts, and whether her caption says "meddled".
fn finish_odette(tab: BrowserTab) -> (Int, List<Int>, Bool) {
  tab.click("5×")
  await_text(tab, "Barnaby")
  cuts = stored_floors(tab)[0].bands.map(band => Int(band.tiles.size))
  (cuts.size, cuts[..3], tab.has_text(css("figcaption"), "meddled"))
}

test "a swipe up from the face or a dial scrolls the page, and leaves Odette's haircut alone" {
  set_time_limit(240s)
  tab = odette_two_seconds_in()
  scrolls[each(0..4)].make(tab)
  expect tab.bounding_box(css("main")).y < -50.0 and dials_of(tab) == "3 4"
  expect finish_odette(tab) == (32, [40, 28, 20], false)
}

test "those swipes leave a replay a replay, and a full frieze as it is" {
  set_time_limit(240s)
  tab = open_phone_after(full_frieze())
  stored = tab.stored(:local, "frieze")
  tab.click(button_of(1))
  wait(2s)
  for swipe in scrolls {
    tab.scroll_by(css("main"), 0.0, -1000.0)
    swipe.make(tab)
    expect tab.is_visible("Watching floor 1 again") and dials_of(tab) == "10 0"
  }

  tab.click("5×")
  expect cuts_until(tab, 0).size == 17 and tab.is_visible("Back to the salon")
  await_text(tab, "Noor")
  expect tab.stored(:local, "frieze") == stored and tab.count(css("figure")) == 48
}
