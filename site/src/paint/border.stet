// The frieze as it runs along the top of the wall, and the floor that slides up to join it.
import browser
import ../rules/haircut { Band }
import ../rules/zigzag { Spot, is_between, length_of, reach_of, spots_of }
import ../salon/frieze { Frieze }
import ../salon/geometry { Point, floor_top, mix, room_height }
import ./enamel { Stamps }
import ./mosaic { Bed, floor_bed, paint_bands, shared_bed }
import ./pen { Pen, brass, ivory, slab }

part proofs/border

pub const border_height = 64.0

pub data Frame { x: F64, y: F64, width: F64, height: F64 }

fn Frame.toward(self, other: Frame, share: F64) -> Frame {
  Frame {
    x: mix(@x, other.x, share),
    y: mix(@y, other.y, share),
    width: mix(@width, other.width, share),
    height: mix(@height, other.height, share),
  }
}

pub fn Frame.bed(self, bands: [Band]) -> Bed {
  @bed_for(F64(max(1, length_of(bands))), F64(reach_of(bands)))
}

// A short zigzag is centered, and a long one is squeezed to fit.
fn Frame.bed_for(self, columns: F64, reach: F64) -> Bed {
  height = @height / (2.0 * reach + 6.0)
  width = min(1.4 * height, @width / (columns + 6.0))
  start = Point { x: @x + (@width - width * columns) / 2.0, y: @y + @height / 2.0 }
  Bed { start, width, height }
}

fn slots_across(room_width: F64) -> Int { (room_width / 280.0).round().to_int_clamped(2, 20) }

fn slot(position: Int, room_width: F64) -> Frame {
  width = room_width / F64(slots_across(room_width))
  Frame {
    x: F64(position) * width - room_width / 2.0 + 1.0,
    y: 3.0,
    width: width - 2.0,
    height: 56.0,
  }
}

pub fn paint_panel(pen: Pen, stamps: Stamps, bands: [Band], frame: Frame) {
  slab(pen, ivory, frame.x, frame.y, frame.width, frame.height)
  pen.image_smoothing_quality = :high
  paint_bands(pen, stamps, bands, frame.bed(bands))
}

pub fn paint_empty_border(pen: Pen, room_width: F64) {
  slab(pen, "#08252a", -room_width / 2.0, 0.0, room_width, border_height)
  slab(pen, brass, -room_width / 2.0, border_height - 2.0, room_width, 2.0)
  for position in 0..slots_across(room_width) {
    frame = slot(position, room_width)
    slab(pen, "#ffffff0c", frame.x, frame.y, frame.width, frame.height)
  }
}

// The wall has room for only the newest few.
pub fn paint_border(pen: Pen, stamps: Stamps, frieze: Frieze, room_width: F64) {
  first = max(0, frieze.panels.size - slots_across(room_width))
  for position, panel in frieze.panels[first..] {
    paint_panel(pen, stamps, panel.floor.bands, slot(position, room_width))
  }
}

// How far the panels on the wall have to move along, to make room for one more.
pub fn room_to_make(frieze: Frieze, room_width: F64) -> F64 {
  slots = slots_across(room_width)
  if frieze.panels.size < slots { 0.0 } else { room_width / F64(slots) }
}

// A floor hangs before the `newer` panels that other tabs have saved since its last snip. If those
// fill the wall, its place is off the left edge.
pub fn next_slot(frieze: Frieze, room_width: F64, newer: Size = 0) -> Frame {
  slot(max(-1, min(frieze.panels.size, slots_across(room_width) - 1) - newer), room_width)
}

// A stretch of the wall's panels, and how far it has to move.
pub data Stretch { left: F64, right: F64, shift: F64 }

// The panels part to let a floor in.
pub fn parting(frieze: Frieze, room_width: F64, newer: Size) -> List<Stretch> {
  (slots, edge) = (slots_across(room_width), room_width / 2.0)
  (width, shift) = (room_width / F64(slots), -room_to_make(frieze, room_width))
  if newer == 0 { return [Stretch { left: -edge, right: edge, shift }] }
  gap = F64(max(0, min(frieze.panels.size, slots) - newer)) * width - edge
  [
    Stretch { left: -edge, right: gap, shift },
    Stretch { left: gap, right: edge, shift: shift + width },
  ]
}

fn floor_frame(room_width: F64) -> Frame {
  Frame { x: -room_width / 2.0, y: floor_top, width: room_width, height: room_height - floor_top }
}

fn finished_bed(bands: [Band], original: [Band], room_width: F64) -> Bed {
  shared_bed(room_width, F64(length_of(bands)), F64(reach_of(bands)), original)
}

// Where a finished floor and its mosaic are, when it has slid this share of the way to its slot.
fn slid(bands: [Band], original: [Band], room_width: F64, to: Frame, share: F64) -> (Frame, Bed) {
  bed = finished_bed(bands, original, room_width).toward(to.bed(bands), share)
  (floor_frame(room_width).toward(to, share), bed)
}

pub fn paint_sliding_floor(
  pen: Pen,
  stamps: Stamps,
  bands: [Band],
  original: [Band],
  room_width: F64,
  to: Frame,
  share: F64,
) {
  (frame, bed) = slid(bands, original, room_width, to, share)
  pen.global_alpha = min(1.0, 12.0 * share)
  slab(pen, "#00000040", frame.x, frame.y + 10.0 * (1.0 - share), frame.width, frame.height)
  slab(pen, ivory, frame.x, frame.y, frame.width, frame.height)
  pen.global_alpha = 1
  paint_bands(pen, stamps, bands, bed)
}

// The tile at this spot has some size, and all of it is inside the frame.
spec fn Frame.holds(self, bed: Bed, spot: Spot) -> Bool {
  opaque
  (at, half_width, half_height) = (bed.point(spot), bed.width / 2.0, bed.height / 2.0)
  bed.width > 0.0
    and bed.height > 0.0
    and @x <= at.x - half_width
    and at.x + half_width <= @x + @width
    and @y <= at.y - half_height
    and at.y + half_height <= @y + @height
}

// A proof about floats needs ranges. These are far beyond any haircut or window.
spec fn is_floor(bands: [Band]) -> Bool {
  length_of(bands) <= 100_000 and reach_of(bands) <= 100_000
}

spec fn is_room(width: F64) -> Bool { 100.0 <= width <= 1e5 }

spec fn is_panel(frame: Frame) -> Bool {
  frame.x.abs() <= 1e5
    and frame.y.abs() <= 1e5
    and 10.0 <= frame.width <= 1e5
    and 10.0 <= frame.height <= 1e5
}

// However long or wild the quarrel and however narrow the window, every tile is on the floor.
// So is every tile of the outline, if it's a retake. Otherwise `original` is empty.
pub proof fn floor_holds_every_tile(
  bands: [Band],
  original: [Band],
  room_width: F64,
  is_outline: Bool,
  tile: Size,
) {
  spec shown = if is_outline { original } else { bands }

  require is_floor(bands), is_floor(original), is_room(room_width), tile < spots_of(shown).size

  spec spot = spots_of(shown)[tile]
  claim floor_frame(room_width).holds(finished_bed(bands, original, room_width), spot)

  measure(spot, length_of(shown), reach_of(shown))
  columns = max(F64(length_of(bands)), F64(length_of(original)))
  reach = max(F64(reach_of(bands)), F64(reach_of(original)))
  other = if is_outline { bands } else { original }
  widen(spot, F64(length_of(shown)), F64(reach_of(shown)), length_of(other), reach_of(other))
  floor_holds(spot, columns, reach, room_width)
}

// And so it is in its panel, on the wall or below the salon.
pub proof fn panel_holds_every_tile(bands: [Band], frame: Frame, tile: Size) {
  require is_floor(bands), is_panel(frame), tile < spots_of(bands).size

  spec spot = spots_of(bands)[tile]
  claim frame.holds(frame.bed(bands), spot)

  measure(spot, length_of(bands), reach_of(bands))
  panel_holds(spot, F64(length_of(bands)), F64(reach_of(bands)), frame)
}

// Each panel on the wall is inside the picture, and inside the border.
pub proof fn wall_holds_every_panel(position: Size, room_width: F64) {
  require is_room(room_width), position < slots_across(room_width)

  spec frame = slot(position, room_width)
  claim is_panel(frame) and 0.0 <= frame.y and frame.y + frame.height <= border_height
  claim -room_width / 2.0 <= frame.x and frame.x + frame.width <= room_width / 2.0
}
