// A haircut, and the cues that it follows. The viewer's moves become cues too, so a live haircut
// and its replay take the very same steps.
import ../rules/haircut { Haircut }
import ./cue { Cue, Move }
import ./dials { Dials }
import ./frieze { Floor }
import ./recording { Recording }
import ./salon { Salon }
import ./sitting { step_seconds }

pub type Session {
  pub readonly salon: Salon,
  pub readonly dials: Dials = Dials {},
  pub readonly cues: List<Cue>,

  // How many of the cues have had their moment.
  pub readonly played: Size = 0,

  // These are counted up to the last snip, since nothing changes the floor after that.
  steps: Int = 0,
  spare_seconds: F64 = 0.0,
}
  claim @played <= @cues.size

pub fn Session.new(visit: Int, dials: Dials) -> Session {
  Session.following(visit, [Cue { step: 0, move: :turn(dials) }])
}

pub fn Session.following(visit: Int, take cues: List<Cue>) -> Session {
  var session = Session { salon: Salon(visit), cues }
  session.play_due_cues()
  session
}

pub fn Session.haircut(self) -> read Haircut { @salon.sitting.head.haircut }

pub fn Session.is_bald(self) -> Bool {
  claim result == @haircut().is_bald()

  @haircut().tiles_left() == 0
}

pub fn Session.floor(self) -> Floor {
  proved require @is_bald()
  claim result.bands == @haircut().bands

  var floor = @salon.sitting.floor(@salon.visit)
  floor.is_meddled = @cues.any(cue => cue.move.moves_chin())
  floor.recording = Recording(@cues, floor.visit, floor.bands)
  floor
}

// Whether the move would do nothing at all.
pub fn Session.is_idle(self, move: Move) -> Bool {
  match move {
    :turn(dials) => dials == @dials
    :touch(touch) => touch == :let_go and not @salon.sitting.chin.is_held
  }
}

// Makes a move now, in place of any cues that were still to come.
pub fn Session.make(edit self, move: Move) {
  claim @haircut() == (old self).haircut()

  // The cues that have been played are kept, and so is the move if it can change the floor.
  spec past = (old @cues)[..old @played]
  claim if (old self).is_bald() or (old self).is_idle(move) {
    identical(@cues, past)
  } else {
    identical(@cues, past + [Cue { step: @steps, move }])
  }

  claim @played == @cues.size

  @cues.truncate(@played)
  if @is_idle(move) { return }
  if not @is_bald() {
    @cues.push(Cue { step: @steps, move })
    @played += 1
  }

  @obey(move)
}

pub fn Session.advance(edit self, seconds: F64) {
  // Hair never grows back, however much time passes and whatever the cues.
  claim @haircut().goes_on_from((old self).haircut())

  @spare_seconds += seconds
  while @spare_seconds >= step_seconds {
    @spare_seconds -= step_seconds
    @step()
  }

  @salon.catch_up(seconds)
}

fn Session.step(edit self) {
  if not @is_bald() { @steps += 1 }
  @salon.advance(step_seconds, @dials)
  @play_due_cues()
}

fn Session.play_due_cues(edit self) {
  while @played < @cues.size and @cues[@played].step <= @steps {
    @obey(copy @cues[@played].move)
    @played += 1
  }
}

fn Session.obey(edit self, move: Move) {
  match move {
    :touch(touch) => @salon.touch(touch)
    :turn(dials) => @dials = dials
  }
}
