// Whose haircut is on show: the visit's, or that of a floor that's being watched again.
import ../rules/haircut { Band }
import ./cue { Move }
import ./frieze { Floor, count_on }
import ./keeper { Mark, Takeover }
import ./session { Session }

// A floor's haircut, done over. It's a replay until the viewer takes over, before `first_snip`.
pub data Rerun {
  session: Session,
  original: Mark,
  original_bands: List<Band>,
  first_snip: Int? = none,
}

pub fn rerun_of(floor: Floor, original: Mark) -> Rerun? {
  session = Session.following(floor.visit, try floor.cues())
  Rerun { session, original, original_bands: floor.bands }
}

fn Rerun.make(edit self, move: Move) {
  if @first_snip is none {
    if @session.is_bald() or @session.is_idle(move) or move == :touch(:let_go) { return }
    @first_snip = @session.salon.sitting.head.haircut.bands.size + 1
    @session.make(:touch(:let_go))
  }

  @session.make(move)
}

fn Rerun.advance(edit self, seconds: F64) {
  @session.advance(seconds)

  // The recording stops at the last snip, perhaps in the middle of a drag.
  if @first_snip is none and @session.is_bald() { @session.make(:touch(:let_go)) }
}

pub type Role = visit | replay | retake

pub type Chair {
  // This waits while there's a rerun.
  pub readonly visit: Session,
  pub readonly rerun: Rerun? = none,
  pub readonly up_next: Rerun? = none,
}

pub fn Chair.new(visit: Session) -> Chair { Chair { visit } }

pub fn Chair.role(self) -> Role {
  rerun = @rerun else return :visit
  if rerun.first_snip is none { :replay } else { :retake }
}

pub fn Chair.takeover(self) -> Takeover? {
  rerun = try @rerun
  Takeover { original: rerun.original, first_snip: try rerun.first_snip }
}

pub fn Chair.session(self) -> read Session {
  if @rerun is some(rerun) { rerun.session } else { @visit }
}

// Whether the last snip has been made of a floor that's bound for the frieze.
pub fn Chair.has_new_floor(self) -> Bool { @role() != :replay and @session().is_bald() }

pub fn Chair.watch(edit self, take rerun: Rerun) {
  if @role() == :retake or @has_new_floor() { @up_next = rerun } else { @rerun = rerun }
}

pub fn Chair.stop_watching(edit self) {
  if @role() == :replay { @rerun = none }
}

pub fn Chair.make(edit self, move: Move) {
  if edit @rerun is some(rerun) { rerun.make(move) }

  // As in a pause, a hand that was on the waiting visit's chin can still come off it.
  if @rerun is none or move == :touch(:let_go) { @visit.make(move) }
}

pub fn Chair.advance(edit self, seconds: F64) {
  if edit @rerun is some(rerun) { rerun.advance(seconds) } else { @visit.advance(seconds) }
}

// The sitter has gone.
pub fn Chair.call_next(edit self) {
  if @rerun is none { @visit = Session(count_on(@visit.salon.visit), @visit.dials) }
  @rerun = @up_next.take()
}
