import ../rules/haircut { Band }
import ../rules/sides { Side }
import ./chin { Touch }
import ./cue { Move }
import ./dials { Dials }
import ./frieze { Floor, Frieze }
import ./geometry { Point }
import ./salon { Salon }
import ./session { Session }
import ./sitting { Sitting, step_seconds }
import ./stance { Stance }

// What a viewer can do, or once could. A hold's shift is in four-hundredths of the face's width.
pub type Meddle = turn(Dials) | nudge(Side) | shove(Side) | hold(i8) | let_go

pub fn Meddle.touch(self) -> Touch? {
  match self {
    :turn(_) => none
    :nudge(side) => Touch.gentle_nudge(side)
    :shove(side) => Touch.shove(side)
    :hold(shift) => Touch.hold(F64(shift) / 400.0)
    :let_go => Touch.let_go
  }
}

pub fn Meddle.move(self) -> Move {
  if self is :turn(dials) { return :turn(dials) }
  :touch(@touch() else panic("all other meddling is a touch"))
}

// These two take the whole steps that fit in this time, without the session that the page uses.
pub fn run_sitting(edit sitting: Sitting, seconds: F64, dials: Dials) {
  for _ in 0..steps_in(seconds) { sitting.step(dials) }
}

pub fn run_salon(edit salon: Salon, seconds: F64, dials: Dials) {
  for _ in 0..steps_in(seconds) { salon.step(dials) }

  salon.catch_up(seconds)
}

fn steps_in(seconds: F64) -> Int {
  (seconds / step_seconds).floor().to_int() else panic("that's no time")
}

// Plays on to the last snip.
pub fn finish(take session: Session, frame: F64 = 0.25) -> Session {
  while not session.is_bald() { session.advance(frame) }

  session
}

// Odette's first haircut, with each of these touches made so many seconds after she starts to roll
// in.
pub fn odette_after(touches: [(F64, Touch)]) -> Session {
  var session = Session(1, Dials {}), now = 0.0
  for (seconds, touch) in touches {
    session.advance(seconds - now)
    session.make(:touch(touch))
    now = seconds
  }

  finish(session)
}

pub fn nudges(toward: Side, times: Int, at: F64 = 2.0) -> List<(F64, Touch)> {
  List.filled(times, (at, Touch.gentle_nudge(toward)))
}

pub const calm = Dials { curliness: 10, rivalry: 0 }

// A real floor, with its recording, and of few snips.
pub fn calm_floor(visit: Int) -> Floor { finish(Session(visit, calm)).floor() }

// A made-up floor, with no settings and no recording.
pub fn plain_floor(visit: Int, bands: List<Band> = []) -> Floor {
  Floor { visit, bands, overreactions: 0, dials: none }
}

pub fn frieze_of(floors: [Floor]) -> Frieze { Frieze {}.followed_by(floors) }

pub fn cuts_of(session: Session) -> List<Int> {
  session.salon.sitting.head.haircut.bands.map(band => Int(band.tiles.size))
}

// Holding the chin at these shifts, a second at a time, gives Barnaby's curliest feud 19 rows a
// side.
pub const wild_shifts: List<i8> = [0, 100, -100, 0, 100, 100, 100, 100, 0, -100, 100, 100, -100]

// Plays a visit to its end, with one piece of meddling each second, and shows `watch` each frame.
pub fn play(visit: Int, first_dials: Dials, meddling: [Meddle], watch: fn(Salon)) -> Salon {
  var salon = Salon(visit), dials = first_dials, frame = 0
  while salon.sitting.scene != :gone {
    if frame % 8 == 0 and meddling.get(frame / 8) is some(meddle) {
      if meddle is :turn(turned) { dials = turned }
      if meddle.touch() is some(touch) { salon.touch(touch) }
    }

    run_salon(edit salon, 0.125, dials)
    watch(salon)
    frame += 1
    if frame / 8 > 400 + meddling.size { panic("the haircut never ends") }
  }

  salon
}

// The handles and the eyebrows are painted within 88 of the screw, and the blades are 98 long.
pub const handle_radius = 88.0
pub const blade_length = 98.0

pub fn blade_tips(stance: Stance, side: Side) -> List<Point> {
  [-1.0, 1.0].map(flip => {
    angle = stance.pitch + flip * stance.opening
    (x, y) = (-side.sign * blade_length * angle.cos(), -blade_length * angle.sin())
    Point { x: stance.at.x + x, y: stance.at.y + y }
  })
}

// How far a point is from the middle line of the nearer blade.
pub fn distance_to_blades(stance: Stance, side: Side, at: Point) -> F64 {
  var nearest = F64.infinity()
  for tip in blade_tips(stance, side) {
    screw = stance.at
    along = (at.x - screw.x) * (tip.x - screw.x) + (at.y - screw.y) * (tip.y - screw.y)
    foot = screw.toward(tip, (along / blade_length.powi(2)).clamp(0.0, 1.0))
    nearest = min(nearest, foot.distance_to(at))
  }

  nearest
}
