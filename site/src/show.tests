import json
import test_tabs { BrowserTab, css }
import ./helpers { Twin, hurry_to_the_bow, open_salon, tally }

with test_tabs

const odette = "Odette, in the Grand Bell"
const barnaby = "Barnaby, in the Mermaid"

fn titles(tab: BrowserTab) -> List<Text> { tab.texts(css("figcaption strong")) }

test "someone who leaves at the bow comes back to that floor, and to the next sitter" {
  set_time_limit(120s)
  tab = open_salon()
  hurry_to_the_bow(tab)
  tab.click("Pause")
  tab.reload()
  expect titles(tab) == ["1. {odette}"] and tab.is_visible(barnaby)
  expect tab.attribute(css("figure canvas"), "aria-label") == "A zigzag of 732 tiles"
}

fn stored_floors(tab: BrowserTab) -> List<Floor> {
  text = tab.stored(:local, "frieze") else return []
  json.decode<Frieze>(text).panels.map(panel => panel.floor)
}

// A viewer may leave after any frame. A twin starts with one floor in its frieze.
test "at every frame, a floor is saved once the head is bald, and shown once it has slid up" {
  set_time_limit(120s)
  (visit, times) = each((1, 1), (2, 2), (3, 5), (4, 2), (5, 5), (6, 5))
  var twin = Twin(visit, Dials { curliness: 10, rivalry: 2 * (visit - 1) })
  twin.set_pace(times)
  while twin.salon.sitting.scene != :gone {
    twin.next_frame()
    floors = stored_floors(twin.tab)[1..].map(floor => (floor.visit, floor.bands))
    if tally(twin.tab)[0] == 0 or twin.salon.sitting.scene == :gone {
      expect floors == [(visit, twin.salon.sitting.head.haircut.bands)]
    } else {
      expect floors.is_empty()
    }

    expect titles(twin.tab).size == if twin.salon.sitting.scene == :gone { 2 } else { 1 }
  }
}
