// The frieze as it runs along the top of the wall, and the floor that slides up to join it.
import browser
import ../rules/haircut { Band }
import ../rules/zigzag { length_of, reach_of }
import ../salon/frieze { Frieze }
import ../salon/geometry { Point, floor_top, mix, room_height }
import ./enamel { Stamps }
import ./mosaic { Bed, floor_bed, paint_bands }
import ./pen { Pen, brass, ivory, slab }

pub const border_height = 64.0

pub data Frame { x: F64, y: F64, width: F64, height: F64 }

fn Frame.toward(self, other: Frame, share: F64) -> Frame {
  Frame {
    x: mix(@x, other.x, share),
    y: mix(@y, other.y, share),
    width: mix(@width, other.width, share),
    height: mix(@height, other.height, share),
  }
}

// A short zigzag is centered, and a long one is squeezed to fit.
fn Frame.bed(self, bands: [Band]) -> Bed {
  columns = F64(max(1, length_of(bands)))
  height = @height / F64(2 * reach_of(bands) + 6)
  width = min(1.4 * height, @width / (columns + 6.0))
  start = Point { x: @x + (@width - width * columns) / 2.0, y: @y + @height / 2.0 }
  Bed { start, width, height }
}

fn slots_across(room_width: F64) -> Int { (room_width / 280.0).round().to_int_clamped(2, 20) }

fn slot(position: Int, room_width: F64) -> Frame {
  width = room_width / F64(slots_across(room_width))
  Frame {
    x: F64(position) * width - room_width / 2.0 + 1.0,
    y: 3.0,
    width: width - 2.0,
    height: 56.0,
  }
}

pub fn paint_panel(pen: Pen, stamps: Stamps, bands: [Band], frame: Frame) {
  slab(pen, ivory, frame.x, frame.y, frame.width, frame.height)
  pen.image_smoothing_quality = :high
  paint_bands(pen, stamps, bands, frame.bed(bands))
}

pub fn paint_empty_border(pen: Pen, room_width: F64) {
  slab(pen, "#08252a", -room_width / 2.0, 0.0, room_width, border_height)
  slab(pen, brass, -room_width / 2.0, border_height - 2.0, room_width, 2.0)
  for position in 0..slots_across(room_width) {
    frame = slot(position, room_width)
    slab(pen, "#ffffff0c", frame.x, frame.y, frame.width, frame.height)
  }
}

// The wall has room for only the newest few.
pub fn paint_border(pen: Pen, stamps: Stamps, frieze: Frieze, room_width: F64) {
  first = max(0, frieze.panels.size - slots_across(room_width))
  for position, panel in frieze.panels[first..] {
    paint_panel(pen, stamps, panel.floor.bands, slot(position, room_width))
  }
}

// How far the panels on the wall have to move along, to make room for one more.
pub fn room_to_make(frieze: Frieze, room_width: F64) -> F64 {
  slots = slots_across(room_width)
  if frieze.panels.size < slots { 0.0 } else { room_width / F64(slots) }
}

pub fn next_slot(frieze: Frieze, room_width: F64) -> Frame {
  slot(min(frieze.panels.size, slots_across(room_width) - 1), room_width)
}

pub fn paint_sliding_floor(
  pen: Pen,
  stamps: Stamps,
  bands: [Band],
  room_width: F64,
  to: Frame,
  share: F64,
) {
  floor = Frame {
    x: -room_width / 2.0,
    y: floor_top,
    width: room_width,
    height: room_height - floor_top,
  }

  frame = floor.toward(to, share)
  pen.global_alpha = min(1.0, 12.0 * share)
  slab(pen, "#00000040", frame.x, frame.y + 10.0 * (1.0 - share), frame.width, frame.height)
  slab(pen, ivory, frame.x, frame.y, frame.width, frame.height)
  pen.global_alpha = 1
  bed = floor_bed(room_width, F64(length_of(bands)), F64(reach_of(bands)))
  paint_bands(pen, stamps, bands, bed.toward(to.bed(bands), share))
}
