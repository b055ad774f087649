// The viewer's hand on the sitter's chin.
import bytes { Bytes }
import ../rules/sides { Side }
import ./sitting { step_seconds }

const furthest = 0.4

// The head turns about its middle, so a chin that's pushed left tips the head to the right.
pub type Chin { pub readonly tilt: F64 = 0.0, pub readonly is_held: Bool = false }
  // Nothing takes the chin past the stop.
  claim not (@tilt.abs() > 0.4)

// A hold's `shift` is how far the chin has been dragged to the right, in widths of the face.
// A shove is the stronger nudge of earlier versions, and only their recordings have one.
pub type Touch = gentle_nudge(toward: Side) | shove(toward: Side) | hold(shift: F64) | let_go

// Those recordings call a shove "nudge", and still have to lay their floors.
pub Touch is Bytes { shove as "nudge" }

pub fn Chin.new() -> Chin { Chin {} }

pub fn Chin.feel(edit self, touch: Touch) {
  // A nudge goes a quarter of the way from the middle to the stop, unless the stop is in the way.
  claim if touch is :gentle_nudge(side) {
    wanted = old @tilt - if side == :left { -0.1 } else { 0.1 }
    identical(@tilt, wanted.clamp(-0.4, 0.4)) and @is_held == old @is_held
  }

  match touch {
    :gentle_nudge(side) => @push(side, furthest / 4.0)
    :shove(side) => @push(side, 0.26)
    :hold(shift) => {
      @tilt = (-1.6 * shift).clamp(-furthest, furthest)
      @is_held = true
    }
    :let_go => @is_held = false
  }
}

fn Chin.push(edit self, toward: Side, amount: F64) {
  @tilt = (@tilt - amount * toward.sign).clamp(-furthest, furthest)
}

// A nudge wears off, so the worst moment for one is just before the blades close.
pub fn Chin.recover_a_step(edit self) {
  if not @is_held { @tilt *= (-1.3 * step_seconds).exp() }
}
