// Speech bubbles.
import browser
import ../rules/sides { Side }
import ../salon/geometry { Point, ramp }
import ../salon/salon { Salon }
import ./pen { Pen, ink, ivory, shape, slab }

pub fn paint_speech(pen: Pen, salon: Salon, room_width: F64) {
  for side in Side.all {
    speech = salon.speeches.on(side) else continue
    pen.global_alpha = ramp(speech.seconds_left, 0.0, 0.2)
    paint_bubble(pen, speech.words, speech.at, room_width)
  }

  pen.global_alpha = 1
  if salon.sitting.scene == :sneezing {
    paint_words(pen, "Atchoo!", Point { x: 0.0, y: 424.0 }, -1.0, room_width)
  }
}

// A bubble goes over its speaker, unless that would be too near the ceiling.
fn paint_bubble(pen: Pen, words: Str, speaker: Point, room_width: F64) {
  tail = if speaker.y < 175.0 { -1.0 } else { 1.0 }
  paint_words(pen, words, Point { ..speaker, y: speaker.y - 84.0 * tail }, tail, room_width)
}

// The tail points down if it's 1, and up if it's -1.
fn paint_words(pen: Pen, words: Str, at: Point, tail: F64, room_width: F64) {
  pen.font = "italic 600 21px 'Iowan Old Style', Palatino, Georgia, serif"
  half = pen.measure_text(words).width / 2.0 + 15.0
  limit = max(0.0, room_width / 2.0 - half - 6.0)
  x = at.x.clamp(-limit, limit)
  slab(pen, ivory, x - half, at.y - 18.0, 2.0 * half, 36.0, radius: 18.0)
  shape(pen, ivory, "M{x - 8.0} {at.y + 17.0 * tail} l8 {13.0 * tail} l8 {-13.0 * tail}Z")
  pen.fill_style = ink
  pen.text_align = :center
  pen.text_baseline = :middle
  pen.fill_text(words, x, at.y + 1.0)
}
