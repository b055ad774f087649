// Puts the picture together, on a canvas of any shape. The room always fills the canvas's height.
import browser
import ../salon/geometry { room_height }
import ../salon/salon { Salon }
import ./enamel { Stamps }
import ./mosaic { floor_bed, paint_clippings }
import ./pen { Pen, pen_of, scratch_pen }
import ./room { paint_room }
import ./scissors { paint_cutters, paint_level, paint_offense }
import ./sitter { paint_sitter }
import ./speech { paint_speech }

pub type Stage { pen: Pen, stamps: Stamps, backdrop: HTMLCanvasElement }

pub fn Stage.new(canvas: HTMLCanvasElement) -> Stage {
  Stage { pen: pen_of(canvas), stamps: Stamps(), backdrop: scratch_pen(1, 1).canvas }
}

pub fn Stage.paint(edit self, salon: Salon) {
  @fit()
  @pen.reset_transform()
  @pen.draw_image(@backdrop, 0, 0)
  width = enter_room(@pen)

  @pen.save()
  @pen.translate(salon.chair_position() * (width / 2.0 + 340.0), 0)
  paint_offense(@pen, salon.sitting)
  paint_sitter(@pen, @stamps, salon)
  @pen.restore()
  paint_clippings(@pen, @stamps, salon, floor_bed(width, salon.columns))
  paint_level(@pen, salon.sitting)
  paint_cutters(@pen, salon)
  paint_speech(@pen, salon, width)
}

// Gives the canvas as many pixels as it has on the screen.
fn Stage.fit(edit self) {
  canvas = @pen.canvas
  (width, height) = (pixels(canvas.client_width), pixels(canvas.client_height))
  if (width, height) == (@backdrop.width, @backdrop.height) { return }
  canvas.width = width
  canvas.height = height
  backdrop = scratch_pen(width, height)
  paint_room(backdrop, enter_room(backdrop))
  @backdrop = backdrop.canvas
}

fn pixels(length: Int) -> Int {
  (F64(length) * min(window.device_pixel_ratio, 2.0)).round().to_int_clamped(1, 8192)
}

// Sets a pen to the room's coordinates, and returns how wide the room is in those.
fn enter_room(pen: Pen) -> F64 {
  (width, scale) = (F64(pen.canvas.width), F64(pen.canvas.height) / room_height)
  pen.set_transform(scale, 0, 0, scale, width / 2.0, 0)
  width / scale
}
