import ../rules/haircut { Fury }
import ../rules/zigzag { length_of, reach_of, spots_of }
import ../salon/dials { Dials }
import ../salon/helpers { Meddle, play, wild_shifts }
import ./strip { next_slot }

// From the narrowest picture to one that's a strip across a very wide window.
pub type RoomWidth = Int where 900 <= it <= 8000

fn is_inside(inner: Frame, outer: Frame) -> Bool {
  outer.x - 1e-6 <= inner.x
    and inner.x + inner.width <= outer.x + outer.width + 1e-6
    and outer.y - 1e-6 <= inner.y
    and inner.y + inner.height <= outer.y + outer.height + 1e-6
}

fn watch_slide(bands: [Band], room_width: F64, panels: Size, original: Extent? = none) {
  picture = Frame { x: -room_width / 2.0, y: 0.0, width: room_width, height: 820.0 }
  (spots, to) = (spots_of(bands), next_slot(panels, room_width))
  for step in 0..=20 {
    (frame, bed) = slid(bands, original, room_width, to, F64(step) / 20.0)
    expect is_inside(frame, picture)
    expect spots.all(spot => {
      (at, width, height) = (bed.point(spot), bed.width, bed.height)
      is_inside(Frame { x: at.x - width / 2.0, y: at.y - height / 2.0, width, height }, frame)
    })
  }
}

test "the longest zigzag stays on its floor all the way up to the strip" {
  bands = play(6, Dials { curliness: 0, rivalry: 0 }, [], _ => {}).sitting.head.haircut.bands
  expect length_of(bands) > 250
  for room_width in [900.0, 1400.0, 6000.0] {
    for panels in [0, 48] { watch_slide(bands, room_width, panels) }
  }
}

test "a floor that meddling gave more rows keeps them all the way up to the strip" {
  meddling = wild_shifts.map(shift => Meddle.hold(shift))
  bands =
    play(2, Dials { curliness: 10, rivalry: 10 }, meddling, _ => {}).sitting.head.haircut.bands
  expect reach_of(bands) == 19
  for room_width in [900.0, 1400.0, 6000.0] {
    for panels in [0, 48] { watch_slide(bands, room_width, panels) }
  }
}

test "no tile slips off a sliding floor, whatever the cuts, the window and the strip" (
  cuts: List<(u8, Fury?)>,
  room_width: RoomWidth,
  panels: u8,
) {
  set_time_limit(120s)
  bands =
    cuts.map(((size, fury)) => Band { cutter: :left, tiles: List.filled(Int(size), :mint), fury })
  watch_slide(bands, F64(room_width), panels)
  watch_slide(bands[..bands.size / 2], F64(room_width), panels, original: extent_of(bands))
}
