import test_tabs { css, wait }
import ./helpers { open_salon, pixel, tally }

with test_tabs

test "the first sitter rolls in" {
  tab = open_salon()
  wait(2s)
  expect tab.is_visible("Odette, in the Grand Bell") and tab.is_visible("Just a trim, please.")
  expect pixel(tab, 725.0, 310.0) == (0xf6, 0xc9, 0xa8)
}

test "the tally moves each snip's tiles from the head to whoever cut them" {
  tab = open_salon()
  whole_head = tally(tab)[0]
  expect tally(tab) == [whole_head, 0, 0]

  wait(3500ms)
  first = whole_head - tally(tab)[0]
  expect tally(tab)[1..] == [first, 0] and tab.is_visible("Snip 1: Ruby takes {first} tiles.")

  wait(1500ms)
  second = whole_head - first - tally(tab)[0]
  expect tally(tab)[1..] == [first, second]
  expect tab.is_visible("Snip 2: Cobalt takes {second} tiles.")
}

test "the page fits a phone" {
  tab = open_salon()
  tab.resize(360, 740)
  wait(2s)
  expect not tab.overflows_horizontally(css("html"))
  expect not tab.bounding_box(css(".controls")).overlaps(tab.bounding_box(css("#stage")))
  expect pixel(tab, 191.0, 143.0) == (0xf6, 0xc9, 0xa8)
}
