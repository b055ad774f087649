import test_tabs { css, open_tab, wait }

with test_tabs

test "the first sitter rolls in" {
  tab = open_tab("/")
  tab.resize(1400, 820)
  tab.set_frame_rate(4)
  wait(2s)
  cheek = tab.color_at(css("#stage"), 725.0, 310.0)
  expect (cheek.r, cheek.g, cheek.b) == (0xf6, 0xc9, 0xa8)
}
