// The whole sitter: cape, head and hair.
import browser
import ../rules/sides { Side }
import ../salon/drape { Tile }
import ../salon/geometry { floor_top, head_center, tile_size }
import ../salon/salon { Salon }
import ../salon/sitters { Sitter, sitter_at }
import ./enamel { Stamps, stamp }
import ./face { paint_face }
import ./pen { Pen, disc, ivory, line, oval, shape, slab }

const cape = "M-34 416 C-100 428 -128 480 -150 584 Q0 600 150 584 C128 480 100 428 34 416Z"

pub fn paint_sitter(pen: Pen, stamps: Stamps, salon: Salon) {
  sitter = sitter_at(salon.visit)
  paint_body(pen, sitter)
  pen.save()
  pen.translate(head_center.x, head_center.y)
  pen.rotate(salon.sitting.head.tilt())
  paint_face(pen, sitter, salon.face)
  pen.restore()
  for side in Side.all {
    for lock in salon.sitting.head.locks(side) { paint_lock(pen, stamps, lock) }
  }
}

fn paint_body(pen: Pen, sitter: Sitter) {
  oval(pen, "#3a2a1a30", 0.0, floor_top + 7.0, 160.0, 7.0)
  for side in Side.all {
    oval(pen, "#f7a8bf", side.sign * 36.0, floor_top + 3.0, 27.0, 9.0)
    disc(pen, ivory, side.sign * 46.0, floor_top + 2.0, 6.0)
  }

  slab(pen, sitter.shade, -27.0, 370.0, 54.0, 60.0)
  shape(pen, sitter.cape, cape)
  pen.save()
  pen.clip(Path2D(cape))
  for stripe in -5..=5 {
    line(pen, "#ffffff22", 3.0, "M{stripe * 6} 416 Q{stripe * 21} 460 {stripe * 27} 600")
  }

  pen.restore()
  shape(pen, ivory, "M-32 408 Q0 422 32 408 L38 422 Q0 440 -38 422Z")
}

// The tiles are strung on a dark cord, which also sets a curl off from the hair behind it.
fn paint_lock(pen: Pen, stamps: Stamps, lock: [Tile]) {
  pen.begin_path()
  for tile in lock { pen.line_to(tile.at.x, tile.at.y) }
  pen.stroke_style = "#34303f"
  pen.line_width = tile_size
  pen.line_cap = :round
  pen.line_join = :round
  pen.stroke()
  for tile in lock {
    stamp(pen, stamps.on_head(tile.enamel), tile.at, tile.angle, tile.width, tile_size + 0.5)
  }
}
