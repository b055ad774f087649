// Everything that's in the picture.
import ../rules/sides { Both, Side, both }
import ../rules/zigzag { length_of }
import ./expression { Expression, expression_in }
import ./geometry { mix, ramp }
import ./sitters { style_at }
import ./sitting { Dials, Sitting }
import ./stance { Stance, stance_in, standing }

pub type Salon {
  pub readonly visit: Int,
  pub readonly sitting: Sitting,
  pub readonly face: Expression = Expression {},
  pub readonly cutters: Both<Stance> = both(side => standing(side)),

  // This follows the length of the zigzag, but smoothly.
  pub readonly columns: F64 = 0.0,
}

pub fn Salon.new(visit: Int) -> Salon { Salon { visit, sitting: Sitting(style_at(visit), visit) } }

pub fn Salon.advance(edit self, seconds: F64, dials: Dials) {
  @sitting.advance(seconds, dials)
  easing = 1.0 - (-12.0 * seconds).exp()
  @face = @face.toward(expression_in(@sitting), easing)
  @columns = mix(@columns, F64(length_of(@sitting.head.haircut.bands)), easing)
  for side in Side.all {
    // Blades that are cutting can't lag, or tiles would fall before they were reached.
    is_cutting = @sitting.scene is :cutting(cut) and cut.snip.cutter == side
    share = if is_cutting { min(1.0, 4.0 * easing) } else { easing }
    @cutters.on(side) = @cutters.on(side).toward(stance_in(@sitting, side), share)
  }
}

// The chair rolls in from 1, at the right, stands at 0, and rolls out to -1.
pub fn Salon.chair_position(self) -> F64 {
  match @sitting.scene {
    :arriving => (1.0 - @sitting.progress()).powi(3)
    :leaving => -ramp(@sitting.progress(), 0.3, 1.0)
    :gone => -1.0
    else => 0.0
  }
}
