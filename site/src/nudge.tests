// The floors that nudges lay, in the page.
import test_tabs { BrowserTab, css, wait }
import ./helpers { await_text, button_of, cuts_until, finish_odette, open_salon, stored_floors }
import ./rules/haircut { Band }
import ./rules/sides { Side }
import ./salon/chin { Touch }
import ./salon/dials { Dials }
import ./salon/frieze { Floor }
import ./salon/helpers as salon_helpers { nudges, odette_after }
import ./salon/recording { Recording }
import ./salon/session { Session }

with test_tabs

fn two_seconds_in() -> BrowserTab {
  tab = open_salon()
  wait(2s)
  tab
}

type Way = key | button | poke

test "a key, a button and a poke all lay the same floor, either way" {
  set_time_limit(120s)
  (side, snips) = each((Side.right, 30), (Side.left, 33))
  tab = two_seconds_in()
  match each(Way.key, Way.button, Way.poke) {
    :key => tab.press(side.name)
    :button => tab.click("Nudge the chin {side.name}")
    :poke => {
      tab.point_at(
        css(".chin"),
        tab.bounding_box(css(".chin")).width * (0.5 - 0.2 * side.sign),
        150.0,
      )
      tab.pointer_down()
      tab.pointer_up()
    }
  }

  expect finish_odette(tab).bands == odette_after(nudges(side, 1)).floor().bands
  caption = tab.texts(css("figcaption span"))[0]
  expect caption.starts_with("{snips} snips") and caption.ends_with(" · meddled")
}

test "five presses go as far as a drag does, and no further than four" {
  set_time_limit(120s)
  tab = two_seconds_in()
  if each(false, true) {
    tab.point_at(css(".chin"), 20.0, 150.0)
    tab.pointer_down()
    tab.point_at(css(".chin"), 160.0, 150.0)
    tab.pointer_up()
  } else {
    for _ in 0..5 { tab.press("right") }
  }

  expect finish_odette(tab).bands == odette_after(nudges(:right, 4)).floor().bands
  expect tab.has_text(css("figcaption"), "27 snips")
}

// The version before the gentle nudge made this recording, and laid these cuts from it.
const old_recording = "3801586679 pQJfGEvdwTFDgiTQm9gEAwDBUeDBHUDABlUZAALBUeDBHUDAOv4ZAATBUeDBHUDA"
  + "Ov4ZAATBUeDBHUDABlUZAA0="

const old_cuts = [
  63, 59, 40, 33, 22, 15, 23, 25, 14, 37, 47, 26, 18, 16, 14, 11, 38, 51, 34, 30, 26, 20, 18, 28,
  21, 3,
]

test "an old floor replays with its stronger nudges, and a retake of it has both kinds" {
  set_time_limit(240s)
  (right, left) = (Touch.shove(:right), Touch.shove(:left))
  floor = odette_after([(2.0, right), (4.0, left), (4.0, left), (13.0, right)]).floor()
  tab = open_salon(after: [Floor { ..floor, recording: Recording { text: old_recording } }])
  tab.click("5×")
  tab.click("Watch again")
  expect cuts_until(tab, 0) == old_cuts
  await_text(tab, "Barnaby")

  tab.click("1×")
  tab.click("Watch again")
  wait(3500ms)
  tab.press("left")
  tab.click("5×")
  await_text(tab, "Barnaby")
  retake = odette_after([(2.0, right), (3.5, :gentle_nudge(:left))]).floor().bands
  expect stored_floors(tab)[1].bands == retake and retake[0].tiles.size == 63

  tab.reload()
  tab.click("5×")
  tab.click(button_of(2))
  expect cuts_until(tab, 0) == retake.map(band => Int(band.tiles.size))
}
