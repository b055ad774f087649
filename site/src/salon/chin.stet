// The viewer's hand on the sitter's chin.
import bytes { Bytes }
import ../rules/sides { Side }

const furthest = 0.4

// The head turns about its middle, so a chin that's pushed left tips the head to the right.
pub type Chin { pub readonly tilt: F64 = 0.0, pub readonly is_held: Bool = false }

// A hold's `shift` is how far the chin has been dragged to the right, in widths of the face.
// A shove is the stronger nudge of earlier versions, and only their recordings have one.
pub type Touch = gentle_nudge(toward: Side) | shove(toward: Side) | hold(shift: F64) | let_go

// Those recordings call a shove "nudge", and still have to lay their floors.
pub Touch is Bytes { shove as "nudge" }

pub fn Chin.new() -> Chin { Chin {} }

pub fn Chin.feel(edit self, touch: Touch) {
  match touch {
    :gentle_nudge(side) => @push(side, furthest / 4.0)
    :shove(side) => @push(side, 0.26)
    :hold(shift) => {
      @tilt = (-1.6 * shift).clamp(-furthest, furthest)
      @is_held = true
    }
    :let_go => @is_held = false
  }
}

fn Chin.push(edit self, toward: Side, amount: F64) {
  @tilt = (@tilt - amount * toward.sign).clamp(-furthest, furthest)
}

// A nudge wears off, so the worst moment for one is just before the blades close.
pub fn Chin.recover(edit self, seconds: F64) {
  if not @is_held { @tilt *= (-1.3 * seconds).exp() }
}
