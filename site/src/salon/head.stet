// The sitter's head, which undoes every level cut: it tips toward its heavier half, and the curls
// that were shortened spring up.
import ../rules/haircut { Band, Fury, Haircut, Lock, lost_ends }
import ../rules/level { Depths, Snip, judge, tiles_kept }
import ../rules/sides { Both, Side, both }
import ./drape { Pose, Tile, depths, hang, spread }
import ./hairstyle { Style, StyledTile, locks_a_side }

// Tilts are in radians.
const tilt_per_tile = 0.0035
const furthest_tilt = 0.5

// Everyone comes in a little long on the left, which is how it all starts.
const first_unevenness = 30.0

data Spring { value: F64 = 0.0, speed: F64 = 0.0 }

fn Spring.pull(edit self, target: F64, stiffness: F64, seconds: F64) {
  @speed += (stiffness * (target - @value) - 9.0 * @speed) * seconds
  @value += @speed * seconds
}

// `tension` is how many tiles the lock would wind up at full curliness, and `coil` how many it has.
data Curl { tension: F64 = 3.0, coil: Spring = Spring {} }

// A snip, with the tiles that it took, as they were hanging.
pub data Cut { snip: Snip, tiles: List<Tile> }

pub spec fn is_band_of(band: Band, cut: Cut) -> Bool {
  band.cutter == cut.snip.cutter and band.tiles == cut.tiles.map(tile => tile.enamel)
}

// How far from the middle the blades have to start.
pub fn Cut.outermost(self) -> F64 { spread(@tiles) }

// How near the middle they have to go.
pub fn Cut.innermost(self) -> F64 {
  var nearest = @outermost()
  for tile in @tiles { nearest = min(nearest, tile.at.x.abs()) }

  nearest
}

pub type Head {
  pub readonly haircut: Haircut,
  styled: Both<List<List<StyledTile>>>,
  curls: Both<List<Curl>>,
  neck: Spring = Spring {},
  crimp: Spring = Spring {},
}
  // Every tile of the haircut has a place in the style, in its own color.
  claim is_set_in(@haircut.hair.left, @styled.left)
  claim is_set_in(@haircut.hair.right, @styled.right)

spec fn is_set_in(hair: [Lock], styled: [List<StyledTile>]) -> Bool {
  hair.size == locks_a_side and styled.size == locks_a_side and every i, lock in hair {
    lock.size <= styled[i].size
      and every place, enamel in lock { styled[i][place].enamel == enamel }
  }
}

pub fn Head.new(style: Style) -> Head {
  styled = Both { left: style.locks(first_unevenness), right: style.locks(0.0) }
  hair = both(side => styled.on(side).map(lock => lock.map(tile => tile.enamel)))
  Head { haircut: Haircut(hair), styled, curls: both(_ => List.filled(locks_a_side, Curl {})) }
}

pub fn Head.tilt(self) -> F64 { @neck.value }

pub fn Head.share_lost(self) -> F64 {
  lost = F64(@haircut.tiles_cut_by(:left) + @haircut.tiles_cut_by(:right))
  lost / (lost + F64(@haircut.tiles_left()))
}

// `curliness` is from 0 to 1, and `lean` is any tilt that the hair's weight doesn't account for.
pub fn Head.move(edit self, seconds: F64, curliness: F64, lean: F64) {
  claim @haircut == old @haircut

  balance = tilt_per_tile * F64(@haircut.weight(:right) - @haircut.weight(:left))
  @neck.pull((balance + lean).clamp(-furthest_tilt, furthest_tilt), 70.0, seconds)
  @crimp.pull(5.0 * curliness, 70.0, seconds)
  for side in Side.all {
    for edit curl in @curls.on(side) { curl.coil.pull(curl.tension * curliness, 190.0, seconds) }
  }
}

// The tiles that are still on one side, where they hang just now.
pub fn Head.locks(self, side: Side) -> List<List<Tile>> {
  // What hangs there is the haircut's own hair, tile for tile.
  claim result.size == @haircut.hair.on(side).size
  claim every i, lock in result { lock.map(tile => tile.enamel) == @haircut.hair.on(side)[i] }

  pose = Pose { tilt: @neck.value, sway: 22.0 * @neck.speed, crimp: @crimp.value }
  List.filled_by(locks_a_side, lock => {
    length = @haircut.hair.on(side)[lock].size
    hang(@styled.on(side)[lock][..length], @curls.on(side)[lock].coil.value, side, pose)
  })
}

pub fn Head.sight(self) -> Both<Depths> {
  // The cutters see every tile that hangs there, on its own side.
  claim every side: Side {
    result.on(side) == @locks(side).map(lock => lock.map(tile => tile.depth()))
  }

  both(side => depths(@locks(side)))
}

pub fn Head.even_up(edit self, fury: Fury? = none) -> Cut? {
  claim if (old @haircut).is_bald() { result is none }
  claim result?.snip == judge((old self).sight())
  claim if result is none { identical(self, old self) }
  claim @haircut.goes_on_from(old @haircut)

  // The line parts each lock where it was seen to hang, and the other side is left alone.
  claim if result is some(cut) {
    (cutter, line) = (cut.snip.cutter, cut.snip.line)
    @haircut.hair.on(cutter.other()) == (old @haircut.hair).on(cutter.other())
      and every i, lock in @haircut.hair.on(cutter) {
        lock.size == tiles_kept((old self).sight().on(cutter)[i], line)
      }
  }

  // The tiles that are seen to fall are the new band's, in its order.
  claim if result is some(cut) {
    @haircut.bands.size == old @haircut.bands.size + 1
      and @haircut.bands[..@haircut.bands.size - 1] == old @haircut.bands
      and @haircut.bands[@haircut.bands.size - 1].fury == fury
      and is_band_of(@haircut.bands[@haircut.bands.size - 1], cut)
  }

  before = both(side => @locks(side))
  snip = try @haircut.even_up(@sight(), fury: fury)
  var tiles = List<Tile>()
  for i, lock in before.on(snip.cutter) {
    invariant tiles.map(tile => tile.enamel)
      == lost_ends((old @haircut.hair).on(snip.cutter)[..i], @haircut.hair.on(snip.cutter)[..i])

    kept = @haircut.hair.on(snip.cutter)[i].size
    tiles.extend(lock[kept..])
    if kept < lock.size {
      @curls.on(snip.cutter)[i].release(i, lock.size, lock.size - kept)
    }
  }

  Cut { snip, tiles }
}

// The new end starts where it was cut. It then springs further the more weight it has lost, and
// furthest at the outside, where nothing is in its way.
fn Curl.release(edit self, lock: Int, length: Int, lost: Int) {
  freedom = 1.0 + 1.2 * (F64(lock) / F64(locks_a_side - 1)).powi(4)
  @coil = Spring { value: max(0.0, min(@coil.value, F64(length - 1)) - F64(lost)) }
  @tension = freedom * min(1.5 + 0.15 * F64(lost), 2.1)
}
