// A cut tile's way down: it drops, bounces across the floor, and sets in its spot.
import math { pi }
import random
import ../rules/haircut { Band }
import ../rules/sides { Side }
import ../rules/zigzag { Spot, Stroke, are_spots_of, lay }
import ./drape { Tile }
import ./geometry { Point, floor_top, mix, ramp }
import ./head { Cut }

// How long the blades take to cross one side, from the outside in.
pub const sweep_seconds = 0.35

const gravity = 2200.0
const bouncing_seconds = 0.9

pub type Clipping {
  pub readonly tile: Tile,
  pub readonly cutter: Side,
  pub readonly spot: Spot,
  pub readonly lands_at: F64,
  falls_at: F64,
  landing: Point,
  spin: F64,
}

// `settled` goes from 0 as the tile first hits the floor to 1 when it has set.
pub data Flight { at: Point, angle: F64, settled: F64 }

// One for one and in order, these are the bands' tiles, in their cutters' names.
pub spec fn are_tiles_of(clippings: [Clipping], bands: [Band]) -> Bool {
  clippings.map(clipping => (clipping.cutter, clipping.tile.enamel))
    == bands.flat_map(band => band.tiles.map(enamel => (band.cutter, enamel)))
}

// Each is bound for the spot that a panel of these bands gives it.
pub spec fn are_bound_for(clippings: [Clipping], bands: [Band]) -> Bool {
  if bands.is_empty() { return clippings.is_empty() }
  lay(bands) returns _ and are_spots_of(clippings.map(clipping => clipping.spot), lay(bands))
}

pub fn scatter(cut: Cut, stroke: Stroke, now: F64) -> List<Clipping> {
  proved require stroke.tiles == cut.tiles.size

  // Each tile that was cut is on its way to its own spot in the stroke, in its cutter's name.
  claim are_spots_of(result.map(clipping => clipping.spot), [stroke])
  claim result.size == cut.tiles.size
  claim every i, clipping in result {
    clipping.tile.enamel == cut.tiles[i].enamel and clipping.cutter == cut.snip.cutter
  }

  var rng = random.new(stroke.column)
  var clippings = List<Clipping>()
  (outermost, spots) = (cut.outermost(), stroke.spots())
  for i, tile in cut.tiles {
    falls_at = now + sweep_seconds * (1.0 - tile.at.x.abs() / outermost) + 0.06 * rng.float()
    landing = Point {
      x: tile.at.x + 60.0 * (rng.float() - 0.5),
      y: floor_top + 30.0 + 90.0 * rng.float(),
    }

    lands_at = falls_at + (2.0 * max(1.0, landing.y - tile.at.y) / gravity).sqrt()
    spin = 9.0 * (rng.float() - 0.5)
    (cutter, spot) = (cut.snip.cutter, spots[i])
    clippings.push(Clipping { tile, cutter, spot, lands_at, falls_at, landing, spin })
  }

  clippings
}

// `home` is where the tile's spot is in the picture.
pub fn Clipping.flight(self, now: F64, home: Point) -> Flight {
  if now < @lands_at {
    fallen = max(0.0, (now - @falls_at) / (@lands_at - @falls_at))
    (x, y) = (mix(@tile.at.x, @landing.x, fallen), mix(@tile.at.y, @landing.y, fallen * fallen))
    return Flight { at: Point { x, y }, angle: mix(@tile.angle, @spin, fallen), settled: 0.0 }
  }

  settled = (now - @lands_at) / bouncing_seconds
  if settled >= 1.0 { return Flight { at: home, angle: 0.0, settled: 1.0 } }
  ground = @landing.toward(home, ramp(settled, 0.0, 1.0))
  bounce = 46.0 * (1.0 - settled).powi(2) * (3.0 * pi * settled).sin().abs()
  Flight { at: Point { ..ground, y: ground.y - bounce }, angle: @spin * (1.0 - settled), settled }
}
