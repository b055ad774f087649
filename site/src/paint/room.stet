// The bathroom. Nothing here moves, so it's painted again only when the picture's size or the
// frieze changes.
import browser
import ../salon/geometry { floor_top, room_height }
import ./floor { column_width, row_height }
import ./pen { Pen, brass, disc, ink, ivory, line, oval, shape, slab }

pub fn paint_room(pen: Pen, width: F64) {
  paint_wall(pen, width)
  paint_mirror(pen)
  paint_floor(pen, width)
  paint_duck(pen)
}

// A number from 0 to 1 that looks random, so that no two neighboring tiles quite match.
fn mottle(row: Int, column: Int) -> F64 {
  (F64(row * 127 + column * 311).sin() * 43758.5).floor_mod(1.0)
}

fn columns_across(width: F64, tile_width: F64) -> Int {
  (width / 2.0 / tile_width).ceil().to_int_clamped(0, 1000) + 1
}

fn paint_wall(pen: Pen, width: F64) {
  // This goes on behind the floor, or the last frame would show through where the two meet.
  slab(pen, "#0b3338", -width / 2.0, 0.0, width, room_height)
  columns = columns_across(width, 76.0)
  for row in 0..16 {
    for column in -columns..columns {
      (x, y) = (F64(column * 76 + row % 2 * 38), F64(row * 38))
      slab(pen, "hsl(184 56% {19.0 + 2.5 * mottle(row, column)}%)", x, y, 74.0, 36.0, radius: 4.0)
      slab(pen, "#ffffff0c", x + 5.0, y + 3.0, 64.0, 3.0, radius: 2.0)
    }
  }

  lamplight = pen.create_radial_gradient(0, 320, 240, 0, 320, 760)
  lamplight.add_color_stop(0, "#7fe0d02a")
  lamplight.add_color_stop(1, "#03181cb0")
  pen.fill_style = lamplight
  pen.fill_rect(-width / 2.0, 0, width, floor_top)
}

fn paint_mirror(pen: Pen) {
  disc(pen, "#00000038", 0.0, 326.0, 251.0)
  disc(pen, brass, 0.0, 319.0, 248.0)
  disc(pen, "#8a6428", 0.0, 319.0, 242.0)
  disc(pen, "#0c2a33", 0.0, 319.0, 239.0)
  pen.save()
  pen.clip()
  line(pen, "#bff5ff0e", 90.0, "M-300 400 L80 20")
  line(pen, "#bff5ff0c", 24.0, "M-280 500 L180 40")
  pen.restore()
}

fn paint_floor(pen: Pen, width: F64) {
  left = -width / 2.0
  slab(pen, "#e3d7c0", left, floor_top, width, room_height - floor_top)
  columns = columns_across(width, column_width)
  for row in 0..36 {
    for column in -columns..columns {
      pen.fill_style = "hsl(42 58% {90.0 + 4.0 * mottle(row, column)}%)"
      (x, y) = (F64(column) * column_width, floor_top + F64(row) * row_height)
      pen.fill_rect(x + 0.4, y + 0.4, column_width - 0.8, row_height - 0.8)
    }
  }

  slab(pen, "#3a2a1a26", left, floor_top, width, 4.0)
  slab(pen, "#08252a", left, floor_top - 16.0, width, 16.0)
  slab(pen, brass, left, floor_top - 18.0, width, 2.0)
}

fn paint_duck(pen: Pen) {
  pen.save()
  pen.translate(-415, floor_top + 7.0)
  pen.scale(-1, 1)
  oval(pen, "#3a2a1a30", 2.0, 0.0, 25.0, 4.0)
  shape(pen, "#ffcf3f", "M-12 0 C-30 -2 -26 -26 -8 -24 Q12 -18 26 -30 C32 -10 22 0 10 0Z")
  shape(pen, "#f47b35", "M-20 -36 L-33 -33 Q-28 -25 -18 -28Z")
  disc(pen, "#ffd957", -10.0, -33.0, 12.0)
  disc(pen, ink, -14.0, -36.0, 2.0)
  disc(pen, ivory, -5.0, -40.0, 1.8)
  line(pen, "#e5a51f", 2.0, "M-4 -13 Q6 -3 16 -15")
  pen.restore()
}
