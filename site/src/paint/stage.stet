// Puts the picture together, on a canvas of any shape. The room always fills the canvas's height.
import browser
import ../salon/chair { Chair, Role }
import ../salon/frieze { Frieze }
import ../salon/geometry { ramp, room_height }
import ./enamel { Stamps }
import ./floor { Extent, extent_of, floor_bed }
import ./mosaic { paint_bands, paint_clippings, paint_outline }
import ./pen { Pen, pen_of, scratch_pen }
import ./room { paint_room }
import ./scissors { paint_cutters, paint_level, paint_offense }
import ./sitter { paint_sitter }
import ./slide { paint_sliding_floor }
import ./speech { paint_speech }
import ./strip

data Layout { width: Int = 0, height: Int = 0 }

// What tells one frame from another. The clock alone won't do, since it stands still in a pause,
// where a turn of a dial can still make a replay a retake, which has an outline.
data Instant { role: Role = :visit, clock: F64 = 0.0 }

pub type Stage {
  pen: Pen,
  stamps: Stamps,
  room: Pen,
  panels: Pen,
  painted_at: Instant = Instant {},

  // The room and the panels are painted again only when one of these changes.
  layout: Layout = Layout {},
  frieze: Frieze = Frieze {},
}

pub fn Stage.new(canvas: HTMLCanvasElement) -> Stage {
  Stage {
    pen: pen_of(canvas),
    stamps: Stamps(),
    room: scratch_pen(1, 1),
    panels: scratch_pen(1, 1),
  }
}

// A stage is no good once the browser has wiped any of these.
pub fn Stage.canvases(self) -> List<HTMLCanvasElement> {
  @stamps.canvases() + [@pen.canvas, @room.canvas, @panels.canvas]
}

// This does nothing if the picture is as it was, so a paused page costs next to nothing.
// `newer` counts the frieze's panels that come after the salon's floor.
pub fn Stage.refresh(edit self, chair: Chair, frieze: Frieze, newer: Size) {
  (width, height) = (pixels(@pen.canvas.client_width), pixels(@pen.canvas.client_height))
  layout = Layout { width, height }
  is_laid_out = layout == @layout and frieze == @frieze
  now = Instant { role: chair.role(), clock: chair.salon().sitting.clock }
  if is_laid_out and now == @painted_at { return }
  if not is_laid_out { @lay_out(layout, frieze) }
  @painted_at = now
  @paint(chair, frieze, newer)
}

fn Stage.lay_out(edit self, layout: Layout, frieze: Frieze) {
  @layout = layout
  @frieze = frieze
  for canvas in [@pen.canvas, @room.canvas, @panels.canvas] {
    canvas.width = layout.width
    canvas.height = layout.height
  }

  width = enter_room(@room)
  paint_room(@room, width)
  strip.paint_slots(@room, width)
  strip.paint_panels(@panels, @stamps, frieze, enter_room(@panels))
}

fn Stage.paint(self, chair: Chair, frieze: Frieze, newer: Size) {
  (salon, width, panels) = (chair.salon(), enter_room(@pen), frieze.panels.size)
  original = chair.rerun.map(rerun => extent_of(rerun.original_bands))

  // A replay's floor fades, where any other slides up.
  exit = salon.floor_exit()
  (fade, lift) = if chair.role() == :replay { (exit, 0.0) } else { (0.0, exit) }

  @pen.draw_image(@room.canvas, -width / 2.0, 0, width, room_height)
  for stretch in strip.parting(panels, width, newer) { @paint_stretch(width, stretch, lift) }

  @pen.save()
  @pen.translate(salon.chair_position() * (width / 2.0 + 340.0), 0)
  paint_offense(@pen, salon.sitting)
  paint_sitter(@pen, @stamps, salon)
  @pen.restore()

  // A replay is at its original's scale from the start, so no tile jumps as the viewer takes over.
  bed = floor_bed(
    width,
    Extent { columns: salon.columns, reach: salon.reach }.shared_with(original),
  )
  if chair.role() == :retake and chair.rerun is some(retake) {
    paint_outline(@pen, retake.original_bands, bed, 1.0 - ramp(lift, 0.0, 0.1))
  }

  bands = salon.sitting.head.haircut.bands
  if exit == 0.0 { paint_clippings(@pen, @stamps, salon, bed) }
  if fade > 0.0 {
    @pen.global_alpha = 1.0 - fade
    paint_bands(@pen, @stamps, bands, bed)
    @pen.global_alpha = 1
  }

  paint_level(@pen, salon.sitting)
  paint_cutters(@pen, salon)
  paint_speech(@pen, salon, width)
  if lift > 0.0 {
    slot = strip.next_slot(panels, width, newer: newer)
    paint_sliding_floor(@pen, @stamps, bands, original, width, slot, lift)
  }
}

fn Stage.paint_stretch(self, width: F64, stretch: strip.Stretch, lift: F64) {
  @pen.save()
  @pen.translate(lift * stretch.shift, 0)
  @pen.begin_path()
  @pen.rect(stretch.left, 0, stretch.right - stretch.left, strip.strip_height)
  @pen.clip()
  @pen.draw_image(@panels.canvas, -width / 2.0, 0, width, room_height)
  @pen.restore()
}

fn pixels(length: Int) -> Int {
  (F64(length) * min(window.device_pixel_ratio, 2.0)).round().to_int_clamped(1, 8192)
}

// Sets a pen to the room's coordinates, and returns how wide the room is in those.
fn enter_room(pen: Pen) -> F64 {
  (width, scale) = (F64(pen.canvas.width), F64(pen.canvas.height) / room_height)
  pen.set_transform(scale, 0, 0, scale, width / 2.0, 0)
  width / scale
}
