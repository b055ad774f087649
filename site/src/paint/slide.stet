// A finished floor on its way up to the strip.
import browser
import ../rules/haircut { Band }
import ./enamel { Stamps }
import ./floor { Extent, extent_of, floor_bed, floor_frame }
import ./frame { Frame }
import ./mosaic { Bed, paint_bands }
import ./panel { panel_bed }
import ./pen { Pen, ivory, slab }

// Where a finished floor and its mosaic are, when it has slid this share of the way to its slot.
fn slid(bands: [Band], original: Extent?, room_width: F64, to: Frame, share: F64) -> (Frame, Bed) {
  start = floor_bed(room_width, extent_of(bands).shared_with(original))
  (floor_frame(room_width).toward(to, share), start.toward(panel_bed(to, bands), share))
}

pub fn paint_sliding_floor(
  pen: Pen,
  stamps: Stamps,
  bands: [Band],
  original: Extent?,
  room_width: F64,
  to: Frame,
  share: F64,
) {
  (frame, bed) = slid(bands, original, room_width, to, share)
  pen.global_alpha = min(1.0, 12.0 * share)
  slab(pen, "#00000040", frame.x, frame.y + 10.0 * (1.0 - share), frame.width, frame.height)
  slab(pen, ivory, frame.x, frame.y, frame.width, frame.height)
  pen.global_alpha = 1
  paint_bands(pen, stamps, bands, bed)
}
