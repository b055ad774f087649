// Puts the picture together, on a canvas of any shape. The room always fills the canvas's height.
import browser
import ../salon/chair { Chair, Role }
import ../salon/frieze { Frieze }
import ../salon/geometry { ramp, room_height }
import ./enamel { Stamps }
import ./floor { shared_bed }
import ./mosaic { paint_bands, paint_clippings, paint_outline }
import ./pen { Pen, pen_of, scratch_pen }
import ./room { paint_room }
import ./scissors { paint_cutters, paint_level, paint_offense }
import ./sitter { paint_sitter }
import ./slide { paint_sliding_floor }
import ./speech { paint_speech }
import ./strip

data Layout { width: Int = 0, height: Int = 0 }

pub type Stage {
  pen: Pen,
  stamps: Stamps,
  room: Pen,
  panels: Pen,
  painted_at: (Role, F64) = (:visit, 0.0),

  // The room and the panels are painted again only when one of these changes.
  layout: Layout = Layout {},
  frieze: Frieze = Frieze {},
}

pub fn Stage.new(canvas: HTMLCanvasElement) -> Stage {
  Stage {
    pen: pen_of(canvas),
    stamps: Stamps(),
    room: scratch_pen(1, 1),
    panels: scratch_pen(1, 1),
  }
}

// A stage is no good once the browser has wiped any of these.
pub fn Stage.canvases(self) -> List<HTMLCanvasElement> {
  @stamps.canvases() + [@pen.canvas, @room.canvas, @panels.canvas]
}

// This does nothing if the picture is as it was, so a paused page costs next to nothing.
// `newer` counts the frieze's panels that come after the salon's floor.
pub fn Stage.refresh(edit self, chair: Chair, frieze: Frieze, newer: Size) {
  (width, height) = (pixels(@pen.canvas.client_width), pixels(@pen.canvas.client_height))
  layout = Layout { width, height }
  is_laid_out = layout == @layout and frieze == @frieze
  now = (chair.role(), chair.salon().sitting.clock)
  if is_laid_out and now == @painted_at { return }
  if not is_laid_out { @lay_out(layout, frieze) }
  @painted_at = now
  @paint(chair, frieze, newer)
}

fn Stage.lay_out(edit self, layout: Layout, frieze: Frieze) {
  @layout = layout
  @frieze = frieze
  for canvas in [@pen.canvas, @room.canvas, @panels.canvas] {
    canvas.width = layout.width
    canvas.height = layout.height
  }

  width = enter_room(@room)
  paint_room(@room, width)
  strip.paint_slots(@room, width)
  strip.paint_panels(@panels, @stamps, frieze, enter_room(@panels))
}

fn Stage.paint(self, chair: Chair, frieze: Frieze, newer: Size) {
  salon = chair.salon()
  (width, bands) = (enter_room(@pen), salon.sitting.head.haircut.bands)

  // A replay's floor fades, where any other slides up.
  fade = if chair.role() == :replay { salon.floor_lift() } else { 0.0 }
  lift = salon.floor_lift() - fade
  @pen.draw_image(@room.canvas, -width / 2.0, 0, width, room_height)
  for stretch in strip.parting(frieze.panels.size, width, newer) {
    @paint_panels(width, stretch, lift)
  }

  @pen.save()
  @pen.translate(salon.chair_position() * (width / 2.0 + 340.0), 0)
  paint_offense(@pen, salon.sitting)
  paint_sitter(@pen, @stamps, salon)
  @pen.restore()

  // A replay is at its original's scale from the start, so no tile jumps as the viewer takes over.
  original = if chair.rerun is some(rerun) { rerun.original_bands[..] } else { [] }
  bed = shared_bed(width, salon.columns, salon.reach, original)
  if chair.role() == :retake {
    paint_outline(@pen, original, bed, 1.0 - ramp(lift, 0.0, 0.1))
  }

  if fade > 0.0 {
    @pen.global_alpha = 1.0 - fade
    paint_bands(@pen, @stamps, bands, bed)
    @pen.global_alpha = 1
  } else if lift == 0.0 {
    paint_clippings(@pen, @stamps, salon, bed)
  }

  paint_level(@pen, salon.sitting)
  paint_cutters(@pen, salon)
  paint_speech(@pen, salon, width)
  if lift > 0.0 {
    slot = strip.next_slot(frieze.panels.size, width, newer: newer)
    paint_sliding_floor(@pen, @stamps, bands, original, width, slot, lift)
  }
}

fn Stage.paint_panels(self, width: F64, stretch: strip.Stretch, lift: F64) {
  @pen.save()
  @pen.translate(lift * stretch.shift, 0)
  @pen.begin_path()
  @pen.rect(stretch.left, 0, stretch.right - stretch.left, strip.strip_height)
  @pen.clip()
  @pen.draw_image(@panels.canvas, -width / 2.0, 0, width, room_height)
  @pen.restore()
}

fn pixels(length: Int) -> Int {
  (F64(length) * min(window.device_pixel_ratio, 2.0)).round().to_int_clamped(1, 8192)
}

// Sets a pen to the room's coordinates, and returns how wide the room is in those.
fn enter_room(pen: Pen) -> F64 {
  (width, scale) = (F64(pen.canvas.width), F64(pen.canvas.height) / room_height)
  pen.set_transform(scale, 0, 0, scale, width / 2.0, 0)
  width / scale
}
