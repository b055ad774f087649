// The two cutters, and the level line that shows what they're answering.
import browser
import ../rules/level { hem }
import ../rules/sides { Side }
import ../salon/geometry { tile_size }
import ../salon/salon { Salon }
import ../salon/sitting { Sitting }
import ../salon/stance { Stance, height_of_line, snip_in_view }
import ./pen { Pen, brass, disc, ink, line, shape }

pub table color_of(cutter: Side) -> Str {
  :left  => "#ff5468"
  :right => "#5aa2ff"
}

pub fn paint_cutters(pen: Pen, salon: Salon) {
  scene = salon.sitting.scene
  for side in Side.all {
    temper = if scene == :tugging(side) { 1.0 } else { salon.sitting.tempers.on(side) }
    paint_scissors(pen, side, salon.cutters.on(side), temper, scene is :agreeing | :bowing)
  }
}

fn paint_scissors(pen: Pen, side: Side, stance: Stance, temper: F64, is_content: Bool) {
  pen.save()
  pen.translate(stance.at.x, stance.at.y)
  pen.scale(-side.sign, 1)
  pen.rotate(-stance.pitch)
  for flip in [-1.0, 1.0] {
    pen.save()
    pen.scale(1, flip)
    pen.rotate(-stance.opening)
    paint_half(pen, color_of(side))
    pen.restore()
  }

  disc(pen, brass, 0.0, 1.0, 5.0)

  // The eyes stay nearly upright, however the blades point.
  pen.rotate(0.85 * stance.pitch)
  for x in [-10.0, 10.0] { paint_eye(pen, x, min(temper, 1.0), is_content) }

  pen.restore()
}

fn paint_half(pen: Pen, color: Str) {
  handle = "M-8 1 Q-24 6 -38 14 M-37 20 a20 15 0 1 0 0 0.1"
  line(pen, "#06202599", 12.0, handle)
  line(pen, color, 9.0, handle)
  line(pen, "#ffffff90", 2.5, "M-73 11 Q-64 3 -53 4")
  blade = "M-14 6 Q-16 -9 4 -11 Q58 -13 96 1 L10 4 Q0 12 -14 6Z"
  line(pen, "#062025cc", 3.0, blade)
  shape(pen, "#bccbd6", blade)
  shape(pen, "#f7fbff", "M12 4 L96 1 Q56 -5 14 -2Z")
}

// The brows come down as the temper goes up.
fn paint_eye(pen: Pen, x: F64, temper: F64, is_content: Bool) {
  disc(pen, ink, x, -16.0, 11.5)
  disc(pen, "#ffffff", x, -16.0, 10.0)
  if is_content {
    line(pen, ink, 2.5, "M{x - 5.0} -15 q5 -7 10 0")
    return
  }

  disc(pen, ink, x + 3.5, -15.0, 4.2)
  brow = "M{x * 0.25} {-33.0 + 11.0 * temper} L{x * 1.9} {-30.0 - 2.0 * temper}"
  line(pen, "#ffffff", 6.0, brow)
  line(pen, ink, 4.0, brow)
}

// This goes behind the hair, and lights up the tiles that hang below the line.
pub fn paint_offense(pen: Pen, sitting: Sitting) {
  snip = snip_in_view(sitting) else return
  for lock in sitting.head.locks(snip.cutter) {
    for tile in lock.filter(tile => tile.depth() > snip.line) {
      disc(pen, color_of(snip.cutter), tile.at.x, tile.at.y, tile_size)
    }
  }
}

pub fn paint_level(pen: Pen, sitting: Sitting) {
  if snip_in_view(sitting) is some(snip) {
    paint_string(pen, color_of(snip.cutter), height_of_line(snip))
  } else if sitting.scene == :agreeing {
    paint_string(pen, "#ffe08a", F64(hem(sitting.head.sight().left)))
  }
}

fn paint_string(pen: Pen, color: Str, y: F64) {
  line(pen, "#06202588", 5.0, "M-300 {y} H300")
  line(pen, color, 3.0, "M-300 {y} H300")
  for side in Side.all { disc(pen, color, side.sign * 300.0, y, 5.0) }
}
