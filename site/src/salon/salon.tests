import ./geometry { clear_half_width, room_height }

// The handles and the eyebrows are painted within 88 of the screw, and the blades are 98 long.
fn is_whole(stance: Stance, side: Side) -> Bool {
  tips = [-1.0, 1.0].map(flip => {
    angle = stance.pitch + flip * stance.opening
    (-side.sign * 98.0 * angle.cos(), -98.0 * angle.sin())
  })

  (tips + [(-88.0, -88.0), (88.0, 88.0)]).all(((x, y)) => {
    (stance.at.x + x).abs() <= clear_half_width and 0.0 <= stance.at.y + y <= room_height
  })
}

fn Salon.watch_cutters(edit self, dials: Dials) {
  for _ in 0..9 {
    @advance(0.1, dials)
    for side in Side.all { expect is_whole(@cutters.on(side), side) }
  }
}

test "both cutters stay whole in the narrowest picture, whatever the hair and the meddling" (
  visit: u8,
  dials: Dials,
  meddling: List<(Dials, i8)>,
) {
  set_time_limit(120s)
  var salon = Salon(visit)
  for (turned, shift) in meddling {
    salon.touch(:hold(F64(shift) / 100.0))
    salon.watch_cutters(turned)
  }

  salon.touch(:let_go)
  while salon.sitting.scene != :gone { salon.watch_cutters(dials) }
}
