// Everything that's in the picture.
import ../rules/sides { Both, Side, both }
import ../rules/zigzag { length_of, reach_of, usual_reach }
import ./chin { Touch }
import ./dials { Dials }
import ./expression { Expression, expression_in }
import ./geometry { Point, mix, ramp }
import ./script { remark }
import ./sitters { style_at }
import ./sitting { Sitting }
import ./stance { Stance, stance_in, standing }

pub data Speech { words: Text, at: Point, seconds_left: F64 = 0.9 }

pub type Salon {
  pub readonly visit: Int,
  pub readonly sitting: Sitting,
  pub readonly face: Expression = Expression {},
  pub readonly cutters: Both<Stance> = both(side => standing(side)),
  pub readonly speeches: Both<Speech?> = Both { left: none, right: none },

  // These follow the length and the reach of the zigzag, but smoothly.
  pub readonly columns: F64 = 0.0,
  pub readonly reach: F64 = F64(usual_reach),
}

pub fn Salon.new(visit: Int) -> Salon { Salon { visit, sitting: Sitting(style_at(visit), visit) } }

pub fn Salon.touch(edit self, touch: Touch) {
  claim @sitting.head.haircut == old @sitting.head.haircut

  @sitting.touch(touch)
}

pub fn Salon.step(edit self, dials: Dials) {
  // Hair never grows back, wherever the dials are turned.
  claim @sitting.head.haircut.goes_on_from(old @sitting.head.haircut)

  @sitting.step(dials)
}

// Once a frame, all that's only for show follows the sitting.
pub fn Salon.catch_up(edit self, seconds: F64) {
  claim identical(@sitting, old @sitting)

  easing = 1.0 - (-12.0 * seconds).exp()
  @face = @face.toward(expression_in(@sitting), easing)
  @columns = mix(@columns, F64(length_of(@sitting.head.haircut.bands)), easing)
  @reach = mix(@reach, F64(reach_of(@sitting.head.haircut.bands)), easing)
  for side in Side.all {
    @move_cutter(side, easing)
    @speak(side, seconds)
  }
}

fn Salon.move_cutter(edit self, side: Side, easing: F64) {
  // Blades that are cutting can't lag, or tiles would fall before they were reached.
  is_cutting = @sitting.scene is :cutting(cut) and cut.snip.cutter == side
  share = if is_cutting { min(1.0, 4.0 * easing) } else { easing }
  @cutters.on(side) = @cutters.on(side).toward(stance_in(@sitting, side), share)
}

// Words hang in the air for a moment after they're said, so that there's time to read them.
fn Salon.speak(edit self, side: Side, seconds: F64) {
  voice = @cutters.on(side).voice()
  if remark(@sitting, side) is some(words) {
    @speeches.on(side) = Speech { words, at: voice }
  } else if edit @speeches.on(side) is some(speech) {
    speech.seconds_left -= seconds
    speech.at.y = min(speech.at.y, voice.y)
  }
}

// The chair rolls in from 1, at the right, stands at 0, and rolls out to -1.
pub fn Salon.chair_position(self) -> F64 {
  match @sitting.scene {
    :arriving => (1.0 - @sitting.progress()).powi(3)
    :leaving => -ramp(@sitting.progress(), 0.3, 1.0)
    :gone => -1.0
    else => 0.0
  }
}

// How far the floor is through leaving the salon, from 0 to 1.
pub fn Salon.floor_exit(self) -> F64 {
  match @sitting.scene {
    :leaving => ramp(@sitting.progress(), 0.0, 0.95)
    :gone => 1.0
    else => 0.0
  }
}
