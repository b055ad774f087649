// A rectangle that a mosaic is painted in, and what it means for a tile to fit in one.
import ../rules/haircut { Band }
import ../rules/zigzag { Spot, is_between, length_of, reach_of }
import ../salon/geometry { mix }
import ./mosaic { Bed }

pub data Frame { x: F64, y: F64, width: F64, height: F64 }

pub fn Frame.toward(self, other: Frame, share: F64) -> Frame {
  Frame {
    x: mix(@x, other.x, share),
    y: mix(@y, other.y, share),
    width: mix(@width, other.width, share),
    height: mix(@height, other.height, share),
  }
}

// The tile at this spot has some size, and all of it is inside the frame.
pub spec fn Frame.holds(self, bed: Bed, spot: Spot) -> Bool {
  opaque
  (at, half_width, half_height) = (bed.point(spot), bed.width / 2.0, bed.height / 2.0)
  bed.width > 0.0
    and bed.height > 0.0
    and @x <= at.x - half_width
    and at.x + half_width <= @x + @width
    and @y <= at.y - half_height
    and at.y + half_height <= @y + @height
}

// A proof about floats needs ranges. These are far beyond any haircut or window.
pub spec fn is_floor(bands: [Band]) -> Bool {
  length_of(bands) <= 100_000 and reach_of(bands) <= 100_000
}

pub spec fn is_room(width: F64) -> Bool { 100.0 <= width <= 1e5 }

pub spec fn is_within(spot: Spot, columns: F64, reach: F64) -> Bool {
  -1e-7 <= spot.along <= columns - 1.0 + 1e-7
    and -reach <= F64(spot.row) <= reach
    and 1.0 <= columns <= 1e5
    and 16.0 <= reach <= 1e5
}

pub proof fn measure(spot: Spot, columns: Int, reach: Int) {
  require 0 <= columns <= 100_000, 16 <= reach <= 100_000
  require is_between(spot, 0, columns), spot.row.abs() <= reach
  claim columns >= 1 and is_within(spot, F64(columns), F64(reach))
}
