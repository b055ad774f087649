// Where each tile of hair is in the picture. The cutters judge from this, and the page draws from
// it, so they can't answer an unevenness that isn't on the screen.
import ../rules/level { Depth, Depths }
import ../rules/haircut { Enamel }
import ../rules/sides { Side }
import ./geometry { Point, head_center, ramp, tile_size }
import ./hairstyle { StyledTile }

// How far a curl turns at each tile, in radians.
const curl_turn = 0.85

// A positive tilt is clockwise, which lowers the right side. Sway and crimp only move hair
// sideways.
pub data Pose { tilt: F64 = 0.0, sway: F64 = 0.0, crimp: F64 = 0.0 }

pub data Tile { at: Point, angle: F64, width: F64, enamel: Enamel }

pub fn Tile.depth(self) -> Depth {
  // Anywhere in the picture, it's half a tile below the tile's middle, to the nearest unit.
  claim if 0.0 <= @at.y <= 820.0 { (F64(result) - (@at.y + 6.25)).abs() <= 0.501 }

  (@at.y + tile_size / 2.0).round().to_int_clamped(0, 10_000)
}

pub fn depths(locks: [List<Tile>]) -> Depths { locks.map(lock => lock.map(tile => tile.depth())) }

// How far these tiles reach from the middle of the picture.
pub fn spread(tiles: [Tile]) -> F64 {
  var furthest = tile_size
  for tile in tiles { furthest = max(furthest, tile.at.x.abs()) }

  furthest
}

// Hangs what's left of a lock, with its last `coil` tiles wound up into a curl.
pub fn hang(lock: [StyledTile], coil: F64, side: Side, pose: Pose) -> List<Tile> {
  points = wind(lock, coil).map(point => pose.move(point, side))
  List.filled_by(lock.size, place => {
    (before, after) = (points[max(place - 1, 0)], points[min(place + 1, lock.size - 1)])
    angle = (before.x - after.x).atan2(after.y - before.y)
    Tile { at: points[place], angle, width: lock[place].width, enamel: lock[place].enamel }
  })
}

// A curl turns outward, and always lifts the end, even of a lock that was heading inward.
fn wind(lock: [StyledTile], coil: F64) -> List<Point> {
  var points = lock.map(tile => tile.at)
  for place in 1..lock.size {
    turn = curl_turn * (min(coil, F64(lock.size - 1)) - F64(lock.size - 1 - place))
    if turn <= 0.0 { continue }
    (from, to) = (lock[place - 1].at, lock[place].at)
    (across, down) = (to.x - from.x, to.y - from.y)
    points[place] = Point {
      x: max(lock[0].at.x, points[place - 1].x + across * turn.cos() + down * turn.sin()),
      y: min(to.y, points[place - 1].y + down * turn.cos() - across.abs() * turn.sin()),
    }
  }

  points
}

// Hair on the skull turns with it. Further out it mostly just hangs, and so moves less.
fn Pose.move(self, point: Point, side: Side) -> Point {
  x = side.sign * point.x
  crimp = side.sign * @crimp * ramp(point.y, -90.0, 30.0) * (point.y / 11.0).sin()
  sway = @sway * ramp(point.y, 0.0, 320.0)
  (lever_x, lever_y) = (side.sign * slacken(point.x, 85.0), slacken(point.y, 50.0))
  (sin, cos) = (@tilt.sin(), @tilt.cos())

  // The halves also slip a little at the parting, so that even the last two tufts show a tilt.
  slip = side.sign * max(0.0, 85.0 - point.x) * 0.1 * (sin / 0.1).tanh()
  Point {
    x: head_center.x + x + lever_x * (cos - 1.0) - lever_y * sin + crimp + sway,
    y: head_center.y + point.y + lever_y * (cos - 1.0) + lever_x * sin + slip,
  }
}

fn slacken(distance: F64, skull: F64) -> F64 {
  min(distance, skull) + 0.2 * max(0.0, distance - skull)
}
