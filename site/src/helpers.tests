import json
import test_tabs { BrowserTab, TestColor, css, open_blank_tab }
import ./salon/frieze { Floor, Frieze }

// In a window of this size, a pixel is one of the room's units, and x = 700 is its middle.
pub fn open_salon() -> BrowserTab {
  tab = open_blank_tab()
  tab.resize(1400, 820)
  tab.set_frame_rate(4)
  tab.visit("/")
  tab
}

// The page goes on from the last visit in its frieze.
pub fn open_salon_at(visit: Int) -> BrowserTab {
  var frieze = Frieze {}
  frieze.add(Floor { visit: visit - 1, bands: [], overreactions: 0, dials: none })
  tab = open_salon()
  tab.store(:local, "frieze", json.encode(frieze))
  tab.reload()
  tab
}

pub fn pixel(tab: BrowserTab, x: F64, y: F64) -> (Int, Int, Int) {
  color = tab.color_at(css("#stage"), x, y)
  (color.r, color.g, color.b)
}

// The tiles on the head, and those that Ruby and Cobalt have cut.
pub fn tally(tab: BrowserTab) -> List<Int> {
  tab.texts(css(".tally dd")).map(text => text.to_int() else panic("the tally isn't a number"))
}

pub fn is_ruby(color: TestColor) -> Bool { color.r > color.b + 70 and color.r > color.g + 70 }

pub fn is_cobalt(color: TestColor) -> Bool { color.b > color.r + 70 }
