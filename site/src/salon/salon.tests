import ./clipping { Flight }
import ./geometry { clear_half_width, room_height }
import ./helpers { Meddle, blade_tips, handle_radius, play, run_salon }

fn is_whole(stance: Stance, side: Side) -> Bool {
  corners = [-handle_radius, handle_radius].map(offset => Point {
    x: stance.at.x + offset,
    y: stance.at.y + offset,
  })

  (blade_tips(stance, side) + corners).all(
    at => at.x.abs() <= clear_half_width and 0.0 <= at.y <= room_height
  )
}

fn Salon.watch_cutters(edit self, dials: Dials) {
  for _ in 0..9 {
    run_salon(edit self, 0.1, dials)
    for side in Side.all { expect is_whole(@cutters.on(side), side) }
  }
}

test "both cutters stay whole in the narrowest picture, whatever the hair and the meddling" (
  visit: u8,
  dials: Dials,
  meddling: List<(Dials, i8)>,
) {
  set_time_limit(120s)
  var salon = Salon(visit)
  for (turned, shift) in meddling {
    salon.touch(:hold(F64(shift) / 100.0))
    salon.watch_cutters(turned)
  }

  salon.touch(:let_go)
  while salon.sitting.scene != :gone { salon.watch_cutters(dials) }
}

// The floor that slides away is painted from the bands, so anything unfinished would jump.
test "every clipping has set, and the floor has stopped squeezing, before it slides away" (
  visit: u8,
  dials: Dials,
  meddling: List<Meddle>,
) {
  set_time_limit(120s)
  home = Point { x: 100.0, y: 700.0 }
  var is_at_rest = false, sliding_frames = 0
  finished = play(visit, dials, meddling, salon => {
    (sitting, bands) = (salon.sitting, salon.sitting.head.haircut.bands)
    if salon.floor_exit() > 0.0 {
      expect is_at_rest
      sliding_frames += 1
    } else {
      is_at_rest = sitting.head.haircut.tiles_left() == 0
        and sitting.clippings.all(clipping => {
          clipping.flight(sitting.clock, home) == Flight { at: home, angle: 0.0, settled: 1.0 }
        })
        and salon.columns.is_near(F64(length_of(bands)), 0.001)
        and salon.reach.is_near(F64(reach_of(bands)), 0.001)
    }
  })

  expect sliding_frames > 8

  // The claims about a floor's spots stop at 100,000 columns or rows.
  laid = finished.sitting.head.haircut.bands
  expect length_of(laid) < 2000 and reach_of(laid) < 2000
}
