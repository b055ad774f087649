// Whose haircut is on show: the visit's, or that of a floor that's being watched again.
import ../rules/haircut { Band }
import ./cue { Move }
import ./frieze { Floor, count_on }
import ./keeper { Mark }
import ./session { Session }

// A floor's haircut, done over.
pub data Rerun { session: Session, original: Mark, original_bands: List<Band> }

pub fn rerun_of(floor: Floor, original: Mark) -> Rerun? {
  session = Session.following(floor.visit, try floor.cues())
  Rerun { session, original, original_bands: floor.bands }
}

pub type Role = visit | replay

pub type Chair {
  // This waits while there's a rerun.
  pub readonly visit: Session,
  pub readonly rerun: Rerun? = none,
  pub readonly up_next: Rerun? = none,
}

pub fn Chair.new(visit: Session) -> Chair { Chair { visit } }

pub fn Chair.role(self) -> Role {
  if @rerun is none { :visit } else { :replay }
}

pub fn Chair.session(self) -> read Session {
  if @rerun is some(rerun) { rerun.session } else { @visit }
}

// Whether the last snip has been made of a floor that's bound for the frieze.
pub fn Chair.has_new_floor(self) -> Bool { @role() != :replay and @session().is_bald() }

pub fn Chair.watch(edit self, take rerun: Rerun) {
  if @has_new_floor() { @up_next = rerun } else { @rerun = rerun }
}

pub fn Chair.stop_watching(edit self) { @rerun = none }

pub fn Chair.make(edit self, move: Move) {
  // As in a pause, a hand that was on the waiting visit's chin can still come off it.
  if @rerun is none or move == :touch(:let_go) { @visit.make(move) }
}

pub fn Chair.advance(edit self, seconds: F64) {
  if edit @rerun is some(rerun) {
    rerun.session.advance(seconds)

    // The recording stops at the last snip, perhaps in the middle of a drag.
    if rerun.session.is_bald() { rerun.session.make(:touch(:let_go)) }
  } else {
    @visit.advance(seconds)
  }
}

// The sitter has gone.
pub fn Chair.call_next(edit self) {
  if @rerun is none { @visit = Session(count_on(@visit.salon.visit), @visit.dials) }
  @rerun = @up_next.take()
}
