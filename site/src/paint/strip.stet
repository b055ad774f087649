// The strip along the top of the wall, which shows the frieze's newest panels.
import browser
import ../salon/frieze { Frieze }
import ./enamel { Stamps }
import ./frame { Frame, is_room }
import ./panel { is_panel, paint_panel }
import ./pen { Pen, brass, slab }

pub const strip_height = 64.0

fn slots_across(room_width: F64) -> Int { (room_width / 280.0).round().to_int_clamped(2, 20) }

fn slot(position: Int, room_width: F64) -> Frame {
  width = room_width / F64(slots_across(room_width))
  Frame {
    x: F64(position) * width - room_width / 2.0 + 1.0,
    y: 3.0,
    width: width - 2.0,
    height: 56.0,
  }
}

pub fn paint_slots(pen: Pen, room_width: F64) {
  slab(pen, "#08252a", -room_width / 2.0, 0.0, room_width, strip_height)
  slab(pen, brass, -room_width / 2.0, strip_height - 2.0, room_width, 2.0)
  for position in 0..slots_across(room_width) {
    frame = slot(position, room_width)
    slab(pen, "#ffffff0c", frame.x, frame.y, frame.width, frame.height)
  }
}

// The strip has room for only the newest few.
pub fn paint_panels(pen: Pen, stamps: Stamps, frieze: Frieze, room_width: F64) {
  first = max(0, frieze.panels.size - slots_across(room_width))
  for position, panel in frieze.panels[first..] {
    paint_panel(pen, stamps, panel.floor.bands, slot(position, room_width))
  }
}

// How far this many panels have to move along, to make room for one more.
pub fn room_to_make(panels: Size, room_width: F64) -> F64 {
  slots = slots_across(room_width)
  if panels < slots { 0.0 } else { room_width / F64(slots) }
}

// A floor hangs before the `newer` panels that other tabs have saved since its last snip. If those
// fill the strip, its place is off the left edge.
pub fn next_slot(panels: Size, room_width: F64, newer: Size = 0) -> Frame {
  slot(max(-1, min(panels, slots_across(room_width) - 1) - newer), room_width)
}

// A stretch of the strip's panels, and how far it has to move.
pub data Stretch { left: F64, right: F64, shift: F64 }

// The panels part to let a floor in.
pub fn parting(panels: Size, room_width: F64, newer: Size) -> List<Stretch> {
  (slots, edge) = (slots_across(room_width), room_width / 2.0)
  (width, shift) = (room_width / F64(slots), -room_to_make(panels, room_width))
  if newer == 0 { return [Stretch { left: -edge, right: edge, shift }] }
  gap = F64(max(0, min(panels, slots) - newer)) * width - edge
  [
    Stretch { left: -edge, right: gap, shift },
    Stretch { left: gap, right: edge, shift: shift + width },
  ]
}

// Each slot is inside the picture, and inside the strip.
pub proof fn strip_holds_every_panel(position: Size, room_width: F64) {
  require is_room(room_width), position < slots_across(room_width)

  spec frame = slot(position, room_width)
  claim is_panel(frame) and 0.0 <= frame.y and frame.y + frame.height <= strip_height
  claim -room_width / 2.0 <= frame.x and frame.x + frame.width <= room_width / 2.0
}
