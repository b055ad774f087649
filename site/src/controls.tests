import test_tabs { css, role, wait }
import ./helpers { captions, finish_odette, left_alone, open_salon, pixel, tally }

with test_tabs

test "nothing is cut during a pause, and Play goes on from where it stopped" {
  tab = open_salon()
  wait(2s)
  tab.click("Pause")
  wait(5s)
  tab.click("Play")
  wait(500ms)
  expect tally(tab)[1..] == [0, 0]
  wait(1s)
  expect tally(tab)[1] > 0 and tally(tab)[2] == 0
}

test "a hidden tab's haircut waits, and goes on from where it was" {
  set_time_limit(120s)
  tab = open_salon()
  wait(2s)
  tab.hide()
  wait(1m)
  tab.show()
  wait(250ms)
  expect tally(tab)[0] == 732
  wait(750ms)
  expect tally(tab)[0] == 692
  _ = finish_odette(tab)
  expect captions(tab) == [left_alone]
}

test "P pauses or plays once for each press, however long it's held and wherever the focus is" {
  set_time_limit(120s)
  tab = open_salon()
  if each(none, some("Rivalry"), some("Pause")) is some(control) { tab.focus(control) }
  for repeats in 0..=3 {
    for button in ["Play", "Pause"] {
      tab.key_down("p")
      for _ in 0..repeats {
        tab.key_repeat("p")
        expect tab.is_visible(button)
      }

      tab.key_up("p")
      expect tab.is_visible(button)
    }
  }
}

// The first snip is at 2.6 seconds, and the rest are 1.45 apart.
test "at five times the pace, six snips take two seconds" {
  tab = open_salon()
  tab.click("5×")
  wait(2s)
  expect tab.attribute("5×", "aria-pressed") == "true"
  expect tab.has_text(css("#commentary"), "Snip 6:")
}

test "with reduced motion, the sitter is already in the chair and waits for Play" {
  tab = open_salon()
  tab.set_reduced_motion(true)
  tab.reload()
  wait(3s)
  expect tab.is_visible("Play") and tally(tab)[1] == 0
  expect pixel(tab, 725.0, 310.0) == (0xf6, 0xc9, 0xa8)
}

test "sound is off until it's asked for, and the cutting goes on with it" {
  tab = open_salon()
  expect tab.attribute("Sound", "aria-pressed") == "false"
  tab.click("Sound")
  wait(5s)
  expect tab.attribute("Sound", "aria-pressed") == "true" and tally(tab)[2] > 0
}

test "a button's tooltip names its key" {
  tab = open_salon()
  tab.hover("Nudge the chin left")
  wait(500ms)
  expect tab.has_text(role(:tooltip), "←")
}
