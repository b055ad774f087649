// Whose haircut is on show: the visit's, or that of a floor that's being watched again.
import ../rules/haircut { Band }
import ./cue { Move }
import ./frieze { Floor, count_on }
import ./keeper { Mark, Takeover }
import ./salon { Salon }
import ./session { Session }

// A floor's haircut, done over. It's a replay until the viewer takes over, before `first_snip`.
pub data Rerun {
  session: Session,
  original: Mark,
  original_bands: List<Band>,
  first_snip: Int? = none,
}

pub fn rerun_of(floor: Floor, original: Mark) -> Rerun? {
  claim (result is none) == (floor.cues() is none)
  claim if result is some(rerun) {
    rerun.session.salon.visit == floor.visit and identical(some(rerun.session.cues), floor.cues())
  }

  session = Session.following(floor.visit, try floor.cues())
  Rerun { session, original, original_bands: floor.bands }
}

fn Rerun.make(edit self, move: Move) {
  if @first_snip is none {
    if @session.is_bald() or @session.is_idle(move) or move == :touch(:let_go) { return }
    @first_snip = @session.haircut().bands.size + 1
    @session.make(:touch(:let_go))
  }

  @session.make(move)
}

fn Rerun.advance(edit self, seconds: F64) {
  @session.advance(seconds)

  // The recording stops at the last snip, perhaps in the middle of a drag.
  if @first_snip is none and @session.is_bald() { @session.make(:touch(:let_go)) }
}

pub type Role = visit | replay | retake

pub type Chair {
  // This waits while there's a rerun.
  pub readonly visit: Session,
  pub readonly rerun: Rerun? = none,
  pub readonly up_next: Rerun? = none,
}

pub fn Chair.new(visit: Session) -> Chair { Chair { visit } }

pub fn Chair.role(self) -> Role {
  rerun = @rerun else return :visit
  if rerun.first_snip is none { :replay } else { :retake }
}

pub fn Chair.takeover(self) -> Takeover? {
  rerun = try @rerun
  Takeover { original: rerun.original, first_snip: try rerun.first_snip }
}

pub fn Chair.session(self) -> read Session {
  if @rerun is some(rerun) { rerun.session } else { @visit }
}

pub fn Chair.salon(self) -> read Salon { @session().salon }

// Whether the last snip has been made of a floor that's bound for the frieze.
fn Chair.has_new_floor(self) -> Bool { @role() != :replay and @session().is_bald() }

pub fn Chair.new_floor(self) -> Floor? {
  // A replay has nothing for the frieze, and any other haircut has its floor from the last snip on.
  claim (result is none) == (@role() == :replay or not @session().haircut().is_bald())
  claim if result is some(floor) { floor.bands == @session().haircut().bands }

  if @has_new_floor() { @session().floor() } else { none }
}

pub fn Chair.watch(edit self, take rerun: Rerun) {
  claim identical(@visit, old @visit)

  // No retake is thrown away, and no floor is left before it has slid up.
  claim if (old self).role() == :retake or (old self).has_new_floor() {
    identical(@rerun, old @rerun) and identical(@up_next, some(rerun))
  } else {
    identical(@rerun, some(rerun))
  }

  if @role() == :retake or @has_new_floor() { @up_next = rerun } else { @rerun = rerun }
}

pub fn Chair.stop_watching(edit self) {
  claim identical(@visit, old @visit)
  claim if (old self).role() == :replay { @rerun is none } else { identical(self, old self) }

  if @role() == :replay { @rerun = none }
}

pub fn Chair.make(edit self, move: Move) {
  claim if old @rerun is not none and move != :touch(:let_go) { identical(@visit, old @visit) }
  claim if old @rerun is not none and not old @visit.salon.sitting.chin.is_held {
    identical(@visit.salon, old @visit.salon) and @visit.dials == old @visit.dials
  }

  // Taking over keeps every stroke so far, and the next is the retake's first.
  spec before = (old self).session()
  claim @session().haircut() == before.haircut()
  claim if (old self).role() == :replay {
    is_a_change = move.moves_chin() or (move is :turn(dials) and dials != before.dials)
    if is_a_change and not before.is_bald() {
      @takeover()?.first_snip == before.haircut().bands.size + 1
    } else {
      identical(@rerun, old @rerun)
    }
  } else {
    @takeover() == (old self).takeover()
  }

  if edit @rerun is some(rerun) { rerun.make(move) }

  // As in a pause, a hand that was on the waiting visit's chin can still come off it.
  if @rerun is none or move == :touch(:let_go) { @visit.make(move) }
}

pub fn Chair.advance(edit self, seconds: F64) {
  claim if old @rerun is not none { identical(@visit, old @visit) }
  claim @session().haircut().goes_on_from((old self).session().haircut())

  // Left alone, a replay never becomes a retake.
  claim @role() == (old self).role()

  if edit @rerun is some(rerun) { rerun.advance(seconds) } else { @visit.advance(seconds) }
}

// The sitter has gone.
pub fn Chair.call_next(edit self) {
  // Only a visit moves the queue.
  claim if old @rerun is none {
    @visit.salon.visit == count_on(old @visit.salon.visit)
  } else {
    identical(@visit, old @visit)
  }

  claim identical(@rerun, old @up_next) and @up_next is none

  if @rerun is none { @visit = Session(count_on(@visit.salon.visit), @visit.dials) }
  @rerun = @up_next.take()
}
