fn bands_of(sizes: [u8]) -> List<Band> {
  sizes.map(size => Band { cutter: :left, tiles: List.filled(Int(size), :mint) })
}

test "the zigzag narrows as the cuts get smaller, and flares at a big one" {
  turns = lay(bands_of([22, 40, 28, 16, 8, 4, 60, 48])).map(stroke => stroke.to)
  expect turns == [-6, 10, -7, 4, -2, 1, -12, 12]
}

test "a stroke that fell short of the middle is carried on, and not turned back" {
  turns = lay(bands_of([16, 2, 14, 9])).map(stroke => stroke.to)
  expect turns == [-4, -3, 4, -3]
}

test "the floor gains rows for a cut that would otherwise lie flat" {
  expect (reach_of(bands_of([1, 169])), reach_of(bands_of([1, 250]))) == (12, 15)
}

test "a stroke leans forward, and is thickest in the middle" {
  stroke = Stroke { column: 10, from: 1, to: -1, tiles: 4 }
  expect stroke.spots().map(spot => spot.row) == [1, 0, 0, -1]
  expect stroke.spots().map(spot => spot.along) == [10.0, 10.5, 11.5, 12.0]
  expect stroke.end() == 13
}

test "every tile has a spot to itself" (sizes: List<u8>) {
  bands = bands_of(sizes)
  var free_from = Map<Int, F64>()
  for stroke in lay(bands) {
    for spot in stroke.spots() {
      expect spot.along >= (free_from.get(spot.row) else 0.0) - 1e-9
      free_from[spot.row] = spot.along + 1.0
    }
  }
}

test "a new band never moves those that have set" (sizes: List<u8>, next: u8) {
  expect lay(bands_of(sizes + [next]))[..sizes.size] == lay(bands_of(sizes))
}
