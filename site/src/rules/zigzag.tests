fn band_of(size: u8, fury: Fury?) -> Band {
  Band { cutter: :left, tiles: List.filled(Int(size), :mint), fury }
}

fn bands_of(sizes: [u8]) -> List<Band> { sizes.map(size => band_of(size, none)) }

fn turns(bands: [Band]) -> List<Int> { lay(bands).map(stroke => stroke.to) }

test "the zigzag narrows as the cuts get smaller, and widens at a big one" {
  expect turns(bands_of([22, 40, 28, 16, 8, 4, 130, 80, 48])) == [-4, 6, -5, 3, -2, 1, -11, 8, -6]
}

test "an overreaction flares even if it's the smaller cut, and further in a worse feud" {
  expect turns([band_of(80, none), band_of(55, 5)]) == [-8, 11]
  expect turns([band_of(80, none), band_of(55, 10)]) == [-8, 14]
}

test "an overreaction with too few tiles to cross flicks outward, as far as they allow" {
  sizes: List<u8> = [19, 18, 3, 2, 1]
  expect sizes.map(size => turns([band_of(80, none), band_of(size, 5)])[1])
    == [10, -12, -10, -9, -8]
}

test "a stroke that fell short of the middle is carried on, and not turned back" {
  expect turns(bands_of([16, 2, 14, 9])) == [-3, -2, 3, -2]
}

test "the floor gains rows only for a flare that couldn't show without them" {
  expect reach_of([band_of(225, none), band_of(225, 10)]) == 16
  expect reach_of([band_of(226, none), band_of(225, 10)]) == 17
}

test "the floor gains rows for a cut that would otherwise lie flat" {
  huge = Band { cutter: :left, tiles: List.filled(400, :mint), fury: each(none, some(10)) }
  expect reach_of([band_of(1, none), huge]) == 19
}

test "a stroke leans forward, and is thickest in the middle" {
  stroke = Stroke { column: 10, from: 1, to: -1, tiles: 4 }
  expect stroke.spots().map(spot => spot.row) == [1, 0, 0, -1]
  expect stroke.spots().map(spot => spot.along) == [10.0, 10.5, 11.5, 12.0]
  expect stroke.end() == 13
}

test "every tile has a spot to itself" (cuts: List<(u8, Fury?)>) {
  bands = cuts.map(((size, fury)) => band_of(size, fury))
  var free_from = Map<Int, F64>()
  for stroke in lay(bands) {
    for spot in stroke.spots() {
      expect spot.along >= (free_from.get(spot.row) else 0.0) - 1e-9
      free_from[spot.row] = spot.along + 1.0
    }
  }
}

test "a new band never moves those that have set" (cuts: List<(u8, Fury?)>, next: (u8, Fury?)) {
  bands = cuts.map(((size, fury)) => band_of(size, fury))
  expect lay(bands + [band_of(next.0, next.1)])[..bands.size] == lay(bands)
}
