// The hairstyles, as they'd hang on the right of an upright head, measured from its center. Every
// lock starts at the parting and only ever descends, so level cuts can take it all in the end.
import math { pi }
import ../rules/haircut { Enamel }
import ./geometry { Point, mix, ramp, tile_size }

pub const locks_a_side = 10

// Below this, the hair has left the skull and hangs free.
const ear_level = 20.0

pub table Style | title: Str       | hem: F64 {
  bell          | "the Grand Bell" | 235.0
  mermaid       | "the Mermaid"    | 245.0
  judge         | "the High Court" | 240.0
  sphinx        | "the Sphinx"     | 215.0
  bunches       | "the Bunches"    | 245.0
  meringue      | "the Meringue"   | 240.0
}

// A tile as the style has it, before the head moves. It's wider where the locks fan out.
pub data StyledTile { at: Point, width: F64, enamel: Enamel }

// The locks of one side, from the face outward. They reach `extra` below the style's usual hem.
pub fn Style.locks(self, extra: F64) -> List<List<StyledTile>> {
  List.filled_by(locks_a_side, lock => @lock(lock, @hem + extra))
}

// Walks down a lock's curve, setting tiles edge to edge.
fn Style.lock(self, lock: Int, hem: F64) -> List<StyledTile> {
  root = -76.0 - F64(lock) * tile_size
  var tiles = List<StyledTile>()
  var y = root
  while y <= hem {
    rise = max(0.0, (ear_level - y) / (ear_level - root))
    arch = (1.0 - rise * rise).sqrt()
    (inner, spacing) = @outline(y)
    at = Point { x: 7.0 + arch * (inner + spacing * F64(lock)), y }
    if tiles.last().map(last => last.at.distance_to(at) >= tile_size) else true {
      width = mix(tile_size, spacing, arch * arch)
      tiles.push(StyledTile { at, width, enamel: @enamel(lock, tiles.size, y) })
    }

    // The curve is almost flat at the root, where it takes much smaller steps down.
    y += 0.001 + 0.3 * arch
  }

  tiles
}

// At this height, how far out the first lock is, and how far apart the locks are.
fn Style.outline(self, y: F64) -> (F64, F64) {
  free = ramp(y, -30.0, 70.0)
  match self {
    :bell => (78.0 - 14.0 * ramp(y, 60.0, 170.0), 12.5 + 6.5 * ramp(y, 40.0, 280.0))
    :mermaid => (80.0 + 15.0 * free * (y / 25.0).sin(), 12.5 + 1.5 * free)
    :judge => (78.0, 13.0 + 2.0 * ramp(y, -130.0, -40.0) * (y * pi / 75.0).sin().powi(2))
    :sphinx => (78.0, 11.0 + 10.0 * ramp(y, -150.0, 260.0))
    :bunches => (78.0 + 62.0 * ramp(y, -10.0, 150.0), 13.5 - 5.0 * bump(y, 75.0, 90.0))
    :meringue => (78.0 + 25.0 * ramp(y, 70.0, 220.0), 11.5 + 6.0 * bump(y, 50.0, 220.0))
  }
}

// This is 1 at the middle, and falls to 0 at `reach` from it.
fn bump(y: F64, middle: F64, reach: F64) -> F64 { 1.0 - ramp((y - middle).abs(), 0.0, reach) }

fn Style.enamel(self, lock: Int, place: Int, y: F64) -> Enamel {
  course = (y / tile_size).floor().to_int_clamped(-100, 100)
  stripe = match self {
    :bell => (place + lock) / 5
    :mermaid => lock / 2
    :judge => course.floor_div(6)
    :sphinx => (course + (lock - 5).abs()).floor_div(3)
    :bunches => (place - 3 * lock).floor_div(7)
    :meringue => (lock + 3) / 3
  }

  Enamel.all[stripe.floor_mod(3)]
}
