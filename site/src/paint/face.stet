// The sitter's head, without its hair. The pen starts at the head's center, and tilted with it.
import browser
import ../rules/sides { Side }
import ../salon/expression { Expression }
import ../salon/sitters { Sitter }
import ./pen { Pen, disc, ink, line, oval, shape, slab }

const skull = "M0 -180 C62 -180 92 -100 92 -10 C92 62 46 112 0 112 C-46 112 -92 62 -92 -10 "
  + "C-92 -100 -62 -180 0 -180Z"

pub fn paint_face(pen: Pen, sitter: Sitter, face: Expression) {
  paint_skull(pen, sitter)
  paint_mouth(pen, sitter, face)
  for side in Side.all {
    pen.save()
    pen.scale(side.sign, 1)
    oval(pen, "#ff5f7a38", 52.0, 36.0, 18.0, 13.0)
    paint_eye(pen, sitter, face, side.sign * face.gaze)
    paint_feature(pen, sitter)
    pen.restore()
  }

  line(pen, sitter.shade, 3.5, "M-3 4 Q-5 20 -11 31 Q-9 40 0 40 Q7 40 10 35")
  line(pen, sitter.shade, 2.5, "M-9 98 Q0 102 9 98")
}

fn paint_skull(pen: Pen, sitter: Sitter) {
  for side in Side.all {
    oval(pen, sitter.skin, side.sign * 92.0, 8.0, 14.0, 22.0)
    oval(pen, sitter.shade, side.sign * 93.0, 8.0, 7.0, 13.0)
  }

  skin = pen.create_radial_gradient(-12, -30, 70, 0, -30, 190)
  skin.add_color_stop(0, sitter.skin)
  skin.add_color_stop(1, sitter.shade)
  pen.fill_style = skin
  pen.fill(Path2D(skull))
  line(pen, "#ffffff70", 9.0, "M-54 -116 Q-44 -148 -20 -158")
  disc(pen, "#ffffff70", -59.0, -98.0, 4.5)
}

fn paint_eye(pen: Pen, sitter: Sitter, face: Expression, gaze: F64) {
  lid = 14.0 - 40.0 * face.eyes_open
  upper_lid = "M19 0 Q36 {lid} 54 0"
  opening = "{upper_lid} Q36 18 19 0Z"
  shape(pen, sitter.shade, "M19 0 Q36 -28 54 0 Q36 18 19 0Z")
  pen.save()
  pen.clip(Path2D(opening))
  slab(pen, "#fffaf2", 15.0, -20.0, 44.0, 36.0)
  disc(pen, ink, 36.0 + 8.0 * gaze, -1.0, 7.5 - 1.5 * face.worry)
  disc(pen, "#ffffff", 38.0 + 8.0 * gaze, -3.0, 1.8)
  pen.restore()
  line(pen, ink, 3.0, "{upper_lid} l4 -2")

  (inner, outer) = (-27.0 - 13.0 * face.worry, -24.0 + 2.0 * face.worry)
  line(pen, ink, 3.5, "M19 {inner} Q38 {-38.0 + 10.0 * face.worry} 56 {outer}")
}

fn paint_mouth(pen: Pen, sitter: Sitter, face: Expression) {
  half = 20.0 + 5.0 * face.smile - 7.0 * face.mouth_open
  (corner, middle, gape) = (69.0 - 6.0 * face.smile, 69.0 + 11.0 * face.smile, face.mouth_open)
  (top, bottom) = (middle - 13.0 * gape, middle + 20.0 * gape)
  lips = "M{-half} {corner} C-11 {top} 11 {top} {half} {corner} "
    + "C13 {bottom} -13 {bottom} {-half} {corner}Z"
  if sitter.feature == :lipstick { line(pen, "#d63a5a", 9.0, lips) }
  shape(pen, "#571a2a", lips)
  line(pen, "#571a2a", 2.5, lips)
}

// This paints the right half, which the caller mirrors.
fn paint_feature(pen: Pen, sitter: Sitter) {
  match sitter.feature {
    :lipstick => line(pen, ink, 2.0, "M53 -1 l7 -6")
    :mustache => shape(pen, ink, "M0 46 C14 36 28 58 47 42 C44 64 12 64 0 54Z")
    :glasses => line(pen, "#7a1f3d", 3.5, "M0 -5 Q7 -5 11 -1 a25 23 0 1 0 0 -0.1 M61 -3 L88 -8")
    :freckles => line(pen, "#b9683f", 3.2, "M40 28 h.1 M52 25 h.1 M47 36 h.1 M60 33 h.1 M31 33 h.1")
  }
}
