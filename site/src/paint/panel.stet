// A finished floor as it hangs, in the strip or in the gallery.
import browser
import ../rules/haircut { Band }
import ../rules/zigzag { Spot, length_of, reach_of, spots_of }
import ../salon/geometry { Point }
import ./enamel { Stamps }
import ./frame { Frame, is_floor, is_within, measure }
import ./mosaic { Bed, paint_bands }
import ./pen { Pen, ivory, slab }

pub fn panel_bed(frame: Frame, bands: [Band]) -> Bed {
  centered(frame, F64(max(1, length_of(bands))), F64(reach_of(bands)))
}

// A short zigzag is centered, and a long one is squeezed to fit.
fn centered(frame: Frame, columns: F64, reach: F64) -> Bed {
  height = frame.height / (2.0 * reach + 6.0)
  width = min(1.4 * height, frame.width / (columns + 6.0))
  start = Point {
    x: frame.x + (frame.width - width * columns) / 2.0,
    y: frame.y + frame.height / 2.0,
  }

  Bed { start, width, height }
}

pub fn paint_panel(pen: Pen, stamps: Stamps, bands: [Band], frame: Frame) {
  slab(pen, ivory, frame.x, frame.y, frame.width, frame.height)
  pen.image_smoothing_quality = :high
  paint_bands(pen, stamps, bands, panel_bed(frame, bands))
}

pub spec fn is_panel(frame: Frame) -> Bool {
  frame.x.abs() <= 1e5
    and frame.y.abs() <= 1e5
    and 10.0 <= frame.width <= 1e5
    and 10.0 <= frame.height <= 1e5
}

// However long or wild the quarrel, every tile is in its panel.
pub proof fn panel_holds_every_tile(bands: [Band], frame: Frame, tile: Size) {
  require is_floor(bands), is_panel(frame), tile < spots_of(bands).size

  spec spot = spots_of(bands)[tile]
  claim frame.holds(panel_bed(frame, bands), spot)

  measure(spot, length_of(bands), reach_of(bands))
  panel_holds(spot, F64(length_of(bands)), F64(reach_of(bands)), frame)
}

proof fn panel_holds(spot: Spot, columns: F64, reach: F64, frame: Frame) {
  require is_within(spot, columns, reach), is_panel(frame)
  claim frame.holds(centered(frame, columns, reach), spot)
}
