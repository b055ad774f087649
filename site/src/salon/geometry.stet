// The room's measurements, and a little geometry. x is measured from the middle of the picture, and
// y down from its top.

pub const room_height = 820.0
pub const floor_top = 590.0

// In any window, the picture shows this far to each side, with nothing over it. style.css sees to
// that, and the cutters keep within it.
pub const clear_half_width = 450.0

// The point that the head turns about, which is roughly between the eyes.
pub const head_center = Point { x: 0.0, y: 290.0 }

// The side of a tile, while it's on the head.
pub const tile_size = 12.5

pub data Point { x: F64, y: F64 }

pub fn Point.distance_to(self, other: Point) -> F64 { (@x - other.x).hypot(@y - other.y) }

pub fn Point.toward(self, other: Point, share: F64) -> Point {
  Point { x: mix(@x, other.x, share), y: mix(@y, other.y, share) }
}

pub fn mix(from: F64, to: F64, share: F64) -> F64 { from + (to - from) * share }

// Rises smoothly from 0 to 1 as the value goes from `low` to `high`.
pub fn ramp(value: F64, low: F64, high: F64) -> F64 {
  share = ((value - low) / (high - low)).clamp(0.0, 1.0)
  share * share * (3.0 - 2.0 * share)
}
