// The viewer's hand on the sitter's chin.
import ../rules/sides { Side }

const furthest = 0.4

// The head turns about its middle, so a chin that's pushed left tips the head to the right.
pub type Chin { pub readonly tilt: F64 = 0.0, pub readonly is_held: Bool = false }

// A hold's `shift` is how far the chin has been dragged to the right, in widths of the face.
pub type Touch = nudge(toward: Side) | hold(shift: F64) | let_go

pub fn Chin.new() -> Chin { Chin {} }

pub fn Chin.feel(edit self, touch: Touch) {
  match touch {
    :nudge(side) => @tilt = (@tilt - 0.26 * side.sign).clamp(-furthest, furthest)
    :hold(shift) => {
      @tilt = (-1.6 * shift).clamp(-furthest, furthest)
      @is_held = true
    }
    :let_go => @is_held = false
  }
}

// A nudge wears off, so the worst moment for one is just before the blades close.
pub fn Chin.recover(edit self, seconds: F64) {
  if not @is_held { @tilt *= (-1.3 * seconds).exp() }
}
