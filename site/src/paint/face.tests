import test_tabs
import ../helpers { Twin, colors_at, difference }
import ../salon/dials { Dials }
import ../salon/geometry { Point, head_center }

// How far down the tilted face the line of the mouth is painted, this far from the nose.
fn mouth_height(twin: Twin, x: F64) -> Int {
  tilt = twin.salon.sitting.head.tilt()
  colors = colors_at(twin.tab, List.filled_by(26, i => {
    y = 56.0 + F64(i)
    Point { x: x * tilt.cos() - y * tilt.sin(), y: head_center.y + x * tilt.sin() + y * tilt.cos() }
  }))

  56 + (colors.find_where(color => difference(color, 0x571a2a) < 40) else panic("there's no mouth"))
}

test "Pip's painted smile turns to a frown as the hair goes, and then flattens" with test_tabs {
  set_time_limit(120s)
  var twin = Twin(5, Dials { curliness: 6, rivalry: 0 })
  twin.set_pace(2)
  var sags = List<Int>()
  for lost in [0.0, 0.65, 0.95] {
    while twin.salon.sitting.scene is not :aiming(_)
        or twin.salon.sitting.head.share_lost() < lost {
      twin.next_frame()
    }

    // The middle of a smile hangs below its corners.
    sags.push(2 * mouth_height(twin, 0.0) - mouth_height(twin, -16.0) - mouth_height(twin, 16.0))
  }

  expect sags[0] >= 6 and sags[1] <= -12 and -6 < sags[2] <= 0
}
