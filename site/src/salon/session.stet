// A haircut, and the cues that it follows. The viewer's moves become cues too, so a live haircut
// and its replay take the very same steps.
import ../rules/haircut { Haircut }
import ./chin { Touch }
import ./cue { Cue, Move, are_in_order }
import ./dials { Dials }
import ./frieze { Floor }
import ./recording { Recording }
import ./salon { Salon }
import ./sitting { Sitting, step_seconds }

part proofs/session

pub type Session {
  pub readonly salon: Salon,
  pub readonly dials: Dials = Dials {},
  pub readonly cues: List<Cue>,

  // How many of the cues have had their moment.
  pub readonly played: Size = 0,

  // These are counted up to the last snip, since nothing changes the floor after that.
  steps: Int = 0,
  spare_seconds: F64 = 0.0,
}
  // Each cue is played at its step, and none is missed.
  claim @played <= @cues.size and @steps >= 0 and are_in_order(@cues)
  claim every i, cue in @cues { (i < @played) == (cue.step <= @steps) }
  // The haircut depends on the visit, the cues and the count of steps, and on nothing else.
  claim is_state(@salon.sitting, @dials, state_after(@salon.visit, @cues[..@played], @steps))

// So two haircuts with one visit and the same cues lay one floor, whatever their frames.
pub proof fn a_replay_lays_the_same_floor(original: Session, replay: Session) {
  require replay.salon.visit == original.salon.visit, identical(replay.cues, original.cues)
  require original.salon.sitting.head.haircut.is_bald(), replay.salon.sitting.head.haircut.is_bald()
  claim replay.salon.sitting.has_floor_of(original.salon.sitting)

  (first, last) = if original.steps <= replay.steps {
    (original, replay)
  } else {
    (replay, original)
  }

  floor_is_final(last.salon.visit, last.cues[..last.played], first.played, first.steps, last.steps)
}

pub fn Session.new(visit: Int, dials: Dials) -> Session {
  Session.following(visit, [Cue { step: 0, move: :turn(dials) }])
}

pub fn Session.following(visit: Int, take cues: List<Cue>) -> Session {
  proved require are_in_order(cues)
  claim result.salon.visit == visit and identical(result.cues, cues)

  var salon = Salon(visit), dials = Dials {}
  played = play_due(cues, 0, 0, edit salon, edit dials)
  Session { salon, dials, cues, played }
}

pub fn Session.haircut(self) -> read Haircut { @salon.sitting.head.haircut }

pub fn Session.is_bald(self) -> Bool {
  claim result == @haircut().is_bald()

  @haircut().tiles_left() == 0
}

pub fn Session.floor(self) -> Floor {
  // Only a finished floor goes to the frieze, and it takes every tile with it.
  proved require @is_bald()
  claim result.bands == @haircut().bands and @haircut().is_all_in(result.bands)
  claim result.visit == @salon.visit
  claim result.cues() is some(cues) and identical(cues, @cues)

  (visit, bands) = (@salon.visit, @haircut().bands)
  Floor {
    visit,
    bands,
    overreactions: @salon.sitting.overreactions,
    dials: @salon.sitting.steady_dials(),
    is_meddled: @cues.any(cue => cue.move.moves_chin()),
    recording: Recording(@cues, visit, bands),
  }
}

// Whether the move would do nothing at all.
pub fn Session.is_idle(self, move: Move) -> Bool {
  match move {
    :turn(dials) => dials == @dials
    :touch(touch) => touch == :let_go and not @salon.sitting.chin.is_held
  }
}

// Makes a move now, in place of any cues that were still to come.
pub fn Session.make(edit self, move: Move) {
  claim @haircut() == (old self).haircut()

  // The cues that have been played are kept, and so is the move if it can change the floor.
  spec past = (old @cues)[..old @played]
  claim if (old self).is_bald() or (old self).is_idle(move) {
    identical(@cues, past)
  } else {
    identical(@cues, past + [Cue { step: @steps, move }])
  }

  claim @played == @cues.size

  @cues.truncate(@played)
  if @is_idle(move) { return }
  if not @is_bald() {
    @cues.push(Cue { step: @steps, move })
    @played += 1
  }

  obey(move, edit @salon, edit @dials)
}

pub fn Session.advance(edit self, seconds: F64) {
  // Hair never grows back, however much time passes and whatever the cues.
  claim @haircut().goes_on_from((old self).haircut())
  claim @salon.visit == old @salon.visit and identical(@cues, old @cues)

  @spare_seconds += seconds
  while @spare_seconds >= step_seconds {
    @spare_seconds -= step_seconds
    @step()
  }

  @salon.catch_up(seconds)
}

fn Session.step(edit self) {
  claim @haircut().goes_on_from((old self).haircut())
  claim @salon.visit == old @salon.visit and identical(@cues, old @cues)

  if not @is_bald() { @steps += 1 }
  @salon.step(@dials)
  @played = play_due(@cues, @played, @steps, edit @salon, edit @dials)
}

// Plays this step's cues, and returns how many have then been played in all.
fn play_due(cues: [Cue], played: Size, step: Int, edit salon: Salon, edit dials: Dials) -> Size {
  proved require are_in_order(cues), played <= cues.size
  proved require every i, cue in cues {
    if i < played { cue.step <= step } else { cue.step >= step }
  }

  proved require is_state(salon.sitting, dials, state_after(salon.visit, cues[..played], step))
  claim result <= cues.size and every i, cue in cues { (i < result) == (cue.step <= step) }
  claim is_state(salon.sitting, dials, state_after(salon.visit, cues[..result], step))
  claim salon.visit == old salon.visit
    and salon.sitting.head.haircut == old salon.sitting.head.haircut

  var next = played
  while next < cues.size and cues[next].step <= step {
    invariant played <= next <= cues.size
    invariant is_state(salon.sitting, dials, state_after(salon.visit, cues[..next], step))

    obey(cues[next].move, edit salon, edit dials)
    next += 1
  }

  next
}

fn obey(move: Move, edit salon: Salon, edit dials: Dials) {
  match move {
    :touch(touch) => salon.touch(touch)
    :turn(turned) => dials = turned
  }
}
