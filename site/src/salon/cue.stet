// What the viewer did during a haircut, and when.
import bytes { Bytes }
import ./chin { Touch }
import ./dials { Dials }

pub type Move = touch(Touch) | turn(Dials)

// The move came after this many of the sitting's steps, so neither the pace nor the screen is in
// it.
pub data Cue { step: Int, move: Move }
pub Cue is Bytes

pub fn Move.moves_chin(self) -> Bool { self is :touch(touch) and touch != :let_go }

pub fn are_in_order(cues: [Cue]) -> Bool {
  claim result == every later, cue in cues {
    cue.step >= 0 and every earlier in 0..later { cues[earlier].step <= cue.step }
  }

  var step = 0
  for cue in cues {
    if cue.step < step { return false }
    step = cue.step
  }

  true
}
