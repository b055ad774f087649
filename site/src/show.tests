import test_tabs { BrowserTab, css }
import ./helpers { hurry_to_the_bow, open_salon }

with test_tabs

const odette = "Odette, in the Grand Bell"
const barnaby = "Barnaby, in the Mermaid"

fn titles(tab: BrowserTab) -> List<Text> { tab.texts(css("figcaption strong")) }

test "someone who leaves at the bow comes back to that floor, and to the next sitter" {
  set_time_limit(120s)
  tab = open_salon()
  hurry_to_the_bow(tab)
  tab.click("Pause")
  tab.reload()
  expect titles(tab) == ["1. {odette}"] and tab.is_visible(barnaby)
  expect tab.attribute(css("figure canvas"), "aria-label") == "A zigzag of 732 tiles"
}
