fn bands_of(sizes: [u8]) -> List<Band> {
  sizes.map(size => Band { cutter: :left, tiles: List.filled(Int(size), :mint) })
}

test "the zigzag narrows as the cuts get smaller, and flares at a big one" {
  turns = lay(bands_of([22, 40, 28, 16, 8, 4, 60, 48])).map(stroke => Int(stroke.to))
  expect turns == [-5, 8, -5, 2, -1, 0, -11, 12]
}

test "a stroke is filled a row at a time, and leans forward" {
  stroke = Stroke { column: 10, from: 1, to: -2, thickness: 2 }
  expect stroke.spot(0) == Spot { along: 10.0, row: 1 }
  expect stroke.spot(1) == Spot { along: 11.0, row: 1 }
  expect stroke.spot(7) == Spot { along: 11.75, row: -2 }
  expect stroke.end() == 13
}

test "every tile has a spot to itself" (sizes: List<u8>) {
  bands = bands_of(sizes)
  var free_from = Map<Int, F64>()
  for i, stroke in lay(bands) {
    for tile in 0..bands[i].tiles.size {
      spot = stroke.spot(tile)
      expect spot.along >= (free_from.get(spot.row) else 0.0) - 1e-9
      free_from[spot.row] = spot.along + 1.0
    }
  }
}

test "a new band never moves those that have set" (sizes: List<u8>, next: u8) {
  expect lay(bands_of(sizes + [next]))[..sizes.size] == lay(bands_of(sizes))
}
