import ../rules/level { hem }
import ./hairstyle { Style }

fn hem_of(style: Style, side: Side, pose: Pose, coil: F64 = 0.0) -> Int {
  hem(depths(style.locks(0.0).map(lock => hang(lock, coil, side, pose))))
}

test "equal sides hang level on an upright head, however they sway" (style: Style) {
  pose = Pose { sway: 20.0, crimp: 5.0 }
  expect hem_of(style, :left, pose) == hem_of(style, :right, pose)
}

test "a head that tips right lowers the right side and lifts the left" (style: Style) {
  level = hem_of(style, :left, Pose {})
  expect hem_of(style, :right, Pose { tilt: 0.1 }) >= level + 6
  expect hem_of(style, :left, Pose { tilt: 0.1 }) <= level - 6
}

test "a tighter curl lifts the hem further" (style: Style) {
  hems = [0.0, 1.5, 3.0, 5.0].map(coil => hem_of(style, :left, Pose {}, coil: coil))
  expect hems[0] > hems[1] > hems[2] > hems[3]
}
