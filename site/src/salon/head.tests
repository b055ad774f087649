import ../rules/level { hem, judge }

fn Head.settle(edit self, curliness: F64, lean: F64 = 0.0) {
  for _ in 0..480 { @move(1.0 / 240.0, curliness, lean) }
}

fn Head.cut(edit self) -> Cut { @even_up() else panic("the head looks level") }

test "the head tips toward its heavier half, so a level cut is soon wrong" (style: Style) {
  var head = Head(style)
  head.settle(0.0)
  expect head.tilt() < -0.05
  expect head.cut().snip.cutter == :left

  head.settle(0.0)
  expect head.haircut.weight(:right) > head.haircut.weight(:left) and head.tilt() > 0.0
  expect judge(head.sight())?.cutter == :right
}

test "what stays doesn't jump at the snip, and what falls is the band" (style: Style) {
  var head = Head(style)
  for _ in 0..6 {
    head.settle(0.9)
    before = both(side => head.locks(side))
    cut = head.cut()
    expect head.haircut.bands.last()?.tiles == cut.tiles.map(tile => tile.enamel)
    expect hem(head.sight().on(cut.snip.cutter)) <= cut.snip.line
    for i, lock in head.locks(cut.snip.cutter) {
      for place, tile in lock {
        expect tile.at.distance_to(before.on(cut.snip.cutter)[i][place].at) < 0.001
      }
    }
  }
}

// How far the left hem rises after the first snip, if the head is held as it was.
fn spring_after_cut(style: Style, curliness: F64) -> Int {
  var head = Head(style)
  head.settle(curliness)
  _ = head.cut()
  (cut_at, neck) = (hem(head.sight().left), head.neck)
  head.settle(curliness)
  head.neck = neck
  cut_at - hem(head.sight().left)
}

test "shortened curls spring upward, and straight hair doesn't" (style: Style) {
  expect spring_after_cut(style, 0.0) == 0
  expect 0 < spring_after_cut(style, 0.5) < spring_after_cut(style, 1.0)
}
