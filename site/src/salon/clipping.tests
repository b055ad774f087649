import ../rules/haircut { Band }
import ../rules/level { Snip }
import ../rules/zigzag { lay }

const home = Point { x: -400.0, y: 700.0 }

fn two_clippings() -> List<Clipping> {
  tiles = [100.0, 200.0].map(x => Tile {
    at: Point { x, y: 300.0 },
    angle: 0.2,
    width: 12.0,
    enamel: :pink,
  })

  cut = Cut { snip: Snip { cutter: :right, line: 290, gap: 16 }, tiles }
  scatter(cut, lay([Band { cutter: :right, tiles: [:pink, :pink] }])[0], 10.0)
}

test "a tile hangs until the blades reach it, from the outside in" {
  heights = two_clippings().map(clipping => clipping.flight(10.15, home).at.y)
  expect heights[0] == 300.0 and heights[1] > 300.0
}

test "a tile gets from the head to its spot without a jump" {
  for clipping in two_clippings() {
    var last = clipping.tile.at
    for tick in 0..400 {
      at = clipping.flight(10.0 + F64(tick) / 200.0, home).at
      expect at.distance_to(last) < 10.0
      last = at
    }

    expect last == home
  }
}
