// Where the zigzag lies in the salon's own floor.
import ../rules/haircut { Band }
import ../rules/zigzag { Spot, length_of, reach_of, spots_of, usual_reach }
import ../salon/geometry { Point, floor_top, room_height }
import ./frame { Frame, is_floor, is_room, is_within, measure }
import ./mosaic { Bed }

// The floor is seen at a slant, so its tiles look wider than they're deep.
pub const column_width = 8.0
pub const row_height = 6.5

pub fn floor_frame(room_width: F64) -> Frame {
  Frame { x: -room_width / 2.0, y: floor_top, width: room_width, height: room_height - floor_top }
}

// How long a zigzag is, and how many rows it has on each side of the middle.
pub data Extent { columns: F64, reach: F64 }

pub fn extent_of(bands: [Band]) -> Extent {
  Extent { columns: F64(length_of(bands)), reach: F64(reach_of(bands)) }
}

// A haircut that's done over shares one scale with its original, at which both fit.
pub fn Extent.shared_with(self, original: Extent?) -> Extent {
  other = original else return self
  Extent { columns: max(@columns, other.columns), reach: max(@reach, other.reach) }
}

// A long or wild quarrel is squeezed up like a concertina, so that all of it stays in view.
pub fn floor_bed(room_width: F64, extent: Extent) -> Bed {
  half = max(1.0, room_width / 2.0 - 20.0)
  start = Point { x: -min(half, 620.0), y: floor_top + 18.5 * row_height }
  width = min(column_width, (half - start.x) / max(extent.columns, 1.0))
  Bed { start, width, height: row_height * F64(usual_reach) / extent.reach }
}

// However long or wild the quarrel and however narrow the window, every tile is on the floor.
pub proof fn floor_holds_every_tile(bands: [Band], room_width: F64, tile: Size) {
  require is_floor(bands), is_room(room_width), tile < spots_of(bands).size

  spec spot = spots_of(bands)[tile]
  spec extent = extent_of(bands).shared_with(none)
  claim floor_frame(room_width).holds(floor_bed(room_width, extent), spot)

  measure(spot, length_of(bands), reach_of(bands))
  floor_holds(spot, extent, room_width)
}

// So it is in a replay or a retake, and so is every tile of the original's outline.
pub proof fn shared_floor_holds_every_tile(
  bands: [Band],
  original: [Band],
  room_width: F64,
  is_outline: Bool,
  tile: Size,
) {
  spec shown = if is_outline { original } else { bands }

  require is_floor(bands), is_floor(original), is_room(room_width), tile < spots_of(shown).size

  spec spot = spots_of(shown)[tile]
  spec extent = extent_of(bands).shared_with(extent_of(original))
  claim floor_frame(room_width).holds(floor_bed(room_width, extent), spot)

  measure(spot, length_of(shown), reach_of(shown))
  other = if is_outline { bands } else { original }
  widen(spot, F64(length_of(shown)), F64(reach_of(shown)), length_of(other), reach_of(other))
  floor_holds(spot, extent, room_width)
}

proof fn widen(spot: Spot, columns: F64, reach: F64, other_columns: Int, other_reach: Int) {
  require is_within(spot, columns, reach)
  require 0 <= other_columns <= 100_000, 16 <= other_reach <= 100_000
  claim is_within(spot, max(columns, F64(other_columns)), max(reach, F64(other_reach)))
  claim is_within(spot, max(F64(other_columns), columns), max(F64(other_reach), reach))
}

proof fn floor_holds(spot: Spot, extent: Extent, room_width: F64) {
  require is_within(spot, extent.columns, extent.reach), is_room(room_width)
  claim floor_frame(room_width).holds(floor_bed(room_width, extent), spot)
}
