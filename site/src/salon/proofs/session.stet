// What a haircut would be with no frames at all, and why every session agrees with that.
part of session

// The sitting and the dials after this many steps, and the cues that were due by then.
spec fn state_after(visit: Int, cues: [Cue], steps: Int) -> (Sitting, Dials)? {
  decreases cues.size + max(0, steps)

  if cues.last() is some(cue) and cue.step >= steps {
    (sitting, dials) = try state_after(visit, cues[..cues.size - 1], steps)
    if cue.step > steps { return (sitting, dials) }
    return match cue.move {
      :touch(touch) => (try touched(sitting, touch), dials)
      :turn(turned) => (sitting, turned)
    }
  }

  if steps <= 0 { return (try seated(visit), Dials {}) }
  (sitting, dials) = try state_after(visit, cues, steps - 1)
  (try stepped(sitting, dials), dials)
}

// To a proof, these three are none if the code doesn't return.
fn seated(visit: Int) -> Sitting? { Salon(visit).sitting }

fn touched(take sitting: Sitting, touch: Touch) -> Sitting? {
  sitting.touch(touch)
  sitting
}

fn stepped(take sitting: Sitting, dials: Dials) -> Sitting? {
  sitting.step(dials)
  sitting
}

// After the last snip, only the floor has to agree.
spec fn is_state(sitting: Sitting, dials: Dials, state: (Sitting, Dials)?) -> Bool {
  (plain, plain_dials) = state else return false
  if sitting.head.haircut.is_bald() { return sitting.has_floor_of(plain) }
  identical(sitting, plain) and dials == plain_dials
}

// Once the head is bald, later steps and cues leave the floor as it is.
proof fn floor_is_final(visit: Int, cues: [Cue], played: Size, steps: Int, later: Int) {
  require played <= cues.size, 0 <= steps <= later
  require every cue in cues[..played] { cue.step <= steps }
  require every cue in cues[played..] { cue.step > steps }
  decreases cues.size + later
  claim if state_after(visit, cues[..played], steps) is some(first)
      and first.0.head.haircut.is_bald()
      and state_after(visit, cues, later) is some(last) {
    last.0.has_floor_of(first.0)
  }

  if played < cues.size and cues[cues.size - 1].step >= later {
    floor_is_final(visit, cues[..cues.size - 1], played, steps, later)
  } else if steps < later {
    floor_is_final(visit, cues, played, steps, later - 1)
  }
}
