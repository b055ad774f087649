import test_tabs { becomes_true, css, wait }
import ./helpers { is_cobalt, is_ruby, open_salon, pixel, tally }
import ./rules/level { hem }
import ./salon/dials { Dials }
import ./salon/helpers as salon_helpers { run_sitting }
import ./salon/sitting { Sitting }

with test_tabs

test "the first sitter rolls in" {
  tab = open_salon()
  wait(2s)
  expect tab.is_visible("Odette, in the Grand Bell") and tab.is_visible("Just a trim, please.")
  expect pixel(tab, 725.0, 310.0) == (0xf6, 0xc9, 0xa8)
}

test "the tally moves each snip's tiles from the head to whoever cut them" {
  tab = open_salon()
  whole_head = tally(tab)[0]
  expect tally(tab) == [whole_head, 0, 0]

  wait(3500ms)
  first = whole_head - tally(tab)[0]
  expect tally(tab)[1..] == [first, 0] and tab.is_visible("Snip 1: Ruby takes {first} tiles.")

  wait(1500ms)
  second = whole_head - first - tally(tab)[0]
  expect tally(tab)[1..] == [first, second]
  expect tab.is_visible("Snip 2: Cobalt takes {second} tiles.")
}

test "left alone, the styles come round at the seventh visit, and the sitters at the eighth" {
  set_time_limit(240s)
  tab = open_salon()
  tab.click("5×")
  expect becomes_true(200s, () => tab.count(css("figure")) == 8)
  expect tab.texts(css("figcaption > :not(button)"))[..4] == [
    "8. Odette, in the Mermaid",
    "29 snips, 3 overreactions · wavy, prickly",
    "7. Noor, in the Grand Bell",
    "32 snips, 4 overreactions · wavy, prickly",
  ]
}

test "the page fits a phone" {
  tab = open_salon()
  tab.resize(360, 740)
  wait(2s)
  expect not tab.overflows_horizontally(css("html"))
  expect not tab.bounding_box(css(".controls")).overlaps(tab.bounding_box(css("#stage")))
  expect pixel(tab, 190.0, 124.0) == (0xf6, 0xc9, 0xa8)
}

// The first cuts are of 40 and 28 tiles. So one stroke rises from six rows below the middle of the
// floor to six above it, and the next comes down to five below.
test "the first two snips set in the floor as a red stroke up and a blue stroke down" {
  tab = open_salon()
  stage = css("#stage")
  expect not is_ruby(tab.color_at(stage, 84.0, 749.0))
  wait(6500ms)
  expect tally(tab)[2] == 28
  expect is_ruby(tab.color_at(stage, 84.0, 749.0)) and is_ruby(tab.color_at(stage, 132.0, 671.0))
  expect not is_ruby(tab.color_at(stage, 132.0, 664.0))
  expect is_cobalt(tab.color_at(stage, 140.0, 671.0))
  expect is_cobalt(tab.color_at(stage, 172.0, 742.0))
  expect not is_cobalt(tab.color_at(stage, 172.0, 749.0))
}

test "the line that's drawn is the one that Ruby is about to cut along" {
  tab = open_salon()
  tab.set_reduced_motion(true)
  tab.reload()
  wait(1s)

  var sitting = Sitting(:bell, 1)
  run_sitting(edit sitting, 2.4, Dials {})
  right_hem = F64(hem(sitting.head.sight().right))
  expect pixel(tab, 700.0, right_hem) == (0xff, 0x54, 0x68)

  // Just under the line there's bright enamel on her side, and only dark cape on the other.
  expect pixel(tab, 600.0, right_hem + 12.0).0 > 120 > pixel(tab, 800.0, right_hem + 12.0).0
}

test "pressing things at random breaks nothing" {
  set_time_limit(120s)
  open_salon().run_random_steps(40)
}
