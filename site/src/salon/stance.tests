import ./dials { Dials }
import ./helpers { run_sitting }
import ./sitting { Scene }

fn played_until(is_done: fn(Scene) -> Bool) -> Sitting {
  var sitting = Sitting(:bell, 1)
  while not is_done(sitting.scene) { run_sitting(edit sitting, 0.05, Dials {}) }

  sitting
}

test "the cutter opens its blades level with the other side's lowest tile" {
  sitting = played_until(scene => scene is :aiming(_))
  stance = stance_in(sitting, :left)
  expect stance.at.y == F64(hem(sitting.head.sight().right))
  expect stance.at.x < 0.0 and stance.pitch == 0.0
  expect stance.opening > stance_in(sitting, :right).opening
}

test "both cutters bow once the sitter is bald" (side: Side) {
  var sitting = played_until(scene => scene == :bowing)
  expect sitting.head.haircut.tiles_left() == 0
  upright = stance_in(sitting, side).pitch
  run_sitting(edit sitting, 2.0, Dials {})
  expect stance_in(sitting, side).pitch < upright - 0.9
}
