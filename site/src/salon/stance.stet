// Where each pair of scissors wants to be in each scene, and the line that they measure by.
import math { pi }
import ../rules/level { Snip, hem, judge }
import ../rules/sides { Side }
import ./drape { Tile, depths, spread }
import ./geometry { Point, clear_half_width, floor_top, mix, ramp }
import ./sitting { Sitting }

// Nobody needs to reach higher than this, even to match a bald side.
const crown = 96.0

// How far the handles stick out behind the screw.
const handle_length = 90.0

// `at` is the screw. A pitch of 0 points the blades at the sitter, and a positive one lifts them.
pub data Stance { at: Point, pitch: F64 = 0.0, opening: F64 = 0.0 }

pub fn Stance.toward(self, other: Stance, share: F64) -> Stance {
  Stance {
    at: @at.toward(other.at, share),
    pitch: mix(@pitch, other.pitch, share),
    opening: mix(@opening, other.opening, share),
  }
}

// Where a cutter's words come from, which is up by its tips when it's standing.
pub fn Stance.voice(self) -> Point { Point { ..@at, y: @at.y - 50.0 * @pitch.sin().powi(3) } }

// Standing on the floor by its handles, and bent toward the sitter by `bow` radians.
pub fn standing(side: Side, bow: F64 = 0.0) -> Stance {
  at = Point { x: side.sign * (290.0 - 76.0 * bow.sin()), y: floor_top - 28.0 - 50.0 * bow.cos() }
  Stance { at, pitch: pi / 2.0 - bow }
}

pub fn height_of_line(snip: Snip) -> F64 {
  if snip.line == 0 { crown } else { F64(snip.line) }
}

// The snip that's being lined up or made.
pub fn snip_in_view(sitting: Sitting) -> Snip? {
  match sitting.scene {
    :aiming(_) | :tugging(_) => judge(sitting.head.sight())
    :cutting(cut) => cut.snip
    else => none
  }
}

// Beside very wide hair, a cutter crowds the sitter rather than back out of the picture.
pub fn stance_in(sitting: Sitting, side: Side) -> Stance {
  var stance = preferred_stance(sitting, side)
  furthest = clear_half_width - handle_length
  stance.at.x = stance.at.x.clamp(-furthest, furthest)
  stance
}

fn preferred_stance(sitting: Sitting, side: Side) -> Stance {
  (locks, progress) = (sitting.head.locks(side), sitting.progress())
  match sitting.scene {
    :arriving | :leaving | :gone => standing(side)
    :bowing => standing(side, bow: ramp(progress, 0.3, 0.45) - ramp(progress, 0.75, 0.95))
    :cutting(cut) if cut.snip.cutter == side => {
      x = max(cut.outermost() * (1.0 - progress), cut.innermost()) + 55.0
      at = Point { x: side.sign * x, y: height_of_line(cut.snip) }
      Stance { at, opening: 0.42 * (2.5 * pi * progress).cos().abs() }
    }
    :tugging(cutter) if cutter == side and progress < 0.7 => tugging(locks, side, sitting.clock)
    else => match snip_in_view(sitting) {
      some(snip) if snip.cutter == side => aiming(locks, snip)
      else => hovering(locks, side, sitting.clock, sitting.tempers.on(side))
    }
  }
}

fn spread_below(locks: [List<Tile>], line: Int) -> F64 {
  spread(locks.flat_map(lock => lock.filter(tile => tile.depth() > line)))
}

fn aiming(locks: [List<Tile>], snip: Snip) -> Stance {
  x = snip.cutter.sign * (spread_below(locks, snip.line) + 55.0)
  Stance { at: Point { x, y: height_of_line(snip) }, opening: 0.42 }
}

fn tugging(locks: [List<Tile>], side: Side, clock: F64) -> Stance {
  lowest = hem(depths(locks))
  heave = 7.0 * (26.0 * clock).sin()
  x = side.sign * (spread_below(locks, lowest - 25) + 66.0 + heave)
  Stance { at: Point { x, y: F64(lowest) + 26.0 + heave }, pitch: 0.55 }
}

// A cutter who's waiting snaps at the air, and more so in a temper.
fn hovering(locks: [List<Tile>], side: Side, clock: F64, temper: F64) -> Stance {
  lowest = hem(depths(locks))
  x = side.sign * (spread_below(locks, 0) + 100.0)
  y = max(crown + 30.0, F64(lowest) - 20.0) + 5.0 * (2.2 * clock + side.sign).sin()
  snap = min(temper, 1.0) * (9.0 * clock).sin().abs()
  Stance { at: Point { x, y }, pitch: 0.4, opening: 0.1 + 0.25 * snap }
}
