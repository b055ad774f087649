test "the lower side is cut level with the lowest point of the other" {
  sight = Both<Depths> { left: [[10, 50], [10, 90]], right: [[10, 70], [10, 30]] }
  expect judge(sight) == Snip { cutter: :left, line: 70, gap: 20 }
}

test "half a tile is worth a snip, and anything less is agreement" {
  expect judge(Both { left: [[100]], right: [[106]] }) == Snip { cutter: :right, line: 100, gap: 6 }
  expect judge(Both { left: [[100]], right: [[105]] }) is none
  expect judge(Both { left: [[100]], right: [[100]] }) is none
}

test "a bald side is matched by taking everything, and a bald head is level" {
  expect judge(Both { left: [[]], right: [[90]] }) == Snip { cutter: :right, line: 0, gap: 90 }
  expect judge(Both { left: [[]], right: [] }) is none
}

test "a tile on the line stays, and a curl that dips below it goes whole" {
  expect tiles_kept([10, 20, 30], 30) == 3
  expect tiles_kept([10, 20, 30, 20, 10], 25) == 2
}
