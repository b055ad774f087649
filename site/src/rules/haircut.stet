// Where every tile is: on the head, or in the floor. A snip is the only thing that can move one.
import json { Json }
import ./level { Depth, Depths, Snip, judge, tiles_kept }
import ./sides { Both, Side }

pub type Enamel = mint | pink | butter
Enamel is Json

// A lock's tiles, from the root to the tip.
pub type Lock = List<Enamel>

// How bitter the rivalry was when somebody overreacted.
pub type Fury = Int where 0 <= it <= 10

// The clippings of one snip. Only an overreaction has a fury.
pub data Band { cutter: Side, tiles: List<Enamel>, fury: Fury? = none }
Band is Json

spec fn among(tiles: [Enamel], enamel: Enamel) -> Int { tiles.count(tile => tile == enamel) }

spec fn in_locks(locks: [Lock], enamel: Enamel) -> Int { locks.sum(lock => among(lock, enamel)) }

spec fn on_head(hair: Both<List<Lock>>, enamel: Enamel) -> Int {
  in_locks(hair.left, enamel) + in_locks(hair.right, enamel)
}

spec fn in_floor(bands: [Band], enamel: Enamel) -> Int {
  bands.sum(band => among(band.tiles, enamel))
}

pub type Haircut {
  pub readonly uncut: Both<List<Lock>>,
  pub readonly hair: Both<List<Lock>>,
  pub readonly bands: List<Band>,
}
  // Color for color, the head and the floor add up to the hair that the sitter came in with.
  claim every enamel: Enamel {
    on_head(@hair, enamel) + in_floor(@bands, enamel) == on_head(@uncut, enamel)
  }
  // Nobody ever snips at thin air.
  claim every band in @bands { band.tiles.size > 0 }

pub fn Haircut.new(hair: Both<List<Lock>>) -> Haircut {
  claim result.uncut == hair and result.hair == hair and result.bands.is_empty()

  Haircut { uncut: hair, hair, bands: [] }
}

// It's the same haircut further on: no lock has grown, and no band that had set has changed.
pub spec fn Haircut.goes_on_from(self, before: Haircut) -> Bool {
  @uncut == before.uncut
    and is_trimmed_from(@hair.left, before.hair.left)
    and is_trimmed_from(@hair.right, before.hair.right)
    and before.bands.size <= @bands.size
    and @bands[..before.bands.size] == before.bands
}

pub spec fn Haircut.is_bald(self) -> Bool {
  (every lock in @hair.left { lock.is_empty() }) and every lock in @hair.right { lock.is_empty() }
}

// Color for color, these bands have all the hair that the sitter came in with.
pub spec fn Haircut.is_all_in(self, bands: [Band]) -> Bool {
  every enamel: Enamel { in_floor(bands, enamel) == on_head(@uncut, enamel) }
}

pub fn Haircut.weight(self, side: Side) -> Int { @hair.on(side).sum(lock => lock.size) }

pub fn Haircut.tiles_left(self) -> Int {
  claim (result == 0) == @is_bald()

  @weight(:left) + @weight(:right)
}

pub fn Haircut.tiles_cut_by(self, cutter: Side) -> Int {
  @bands.sum(band => if band.cutter == cutter { band.tiles.size } else { 0 })
}

// Whether there's exactly one depth for each tile.
fn is_sight_of(depths: [List<Depth>], locks: [Lock]) -> Bool {
  claim result
    == (depths.size == locks.size and every i in 0..locks.size { depths[i].size == locks[i].size })

  if depths.size != locks.size { return false }
  for i, lock in locks {
    if depths[i].size != lock.size { return false }
  }

  true
}

// Trims the lower side level with the other, if it's visibly lower.
pub fn Haircut.even_up(edit self, sight: Both<Depths>, fury: Fury? = none) -> Snip? {
  proved require is_sight_of(sight.left, @hair.left), is_sight_of(sight.right, @hair.right)
  claim result == judge(sight) and @uncut == old @uncut
  claim if result is none { identical(self, old self) }

  // The cut follows the line, on the cutter's own side alone.
  claim if result is some(snip) {
    @hair.on(snip.cutter.other()) == (old @hair).on(snip.cutter.other())
      and every i, lock in @hair.on(snip.cutter) {
        lock.size == tiles_kept(sight.on(snip.cutter)[i], snip.line)
      }
  }

  // The floor gains one band in the cutter's name, and those that have set stay as they are.
  claim if result is some(snip) {
    @bands.size == old @bands.size + 1
      and @bands[..@bands.size - 1] == old @bands
      and @bands[@bands.size - 1].cutter == snip.cutter
      and @bands[@bands.size - 1].fury == fury
  }

  // That band is the very tiles that left the head, lock by lock, each from the cut to its tip.
  claim if result is some(snip) {
    @bands[@bands.size - 1].tiles == lost_ends((old @hair).on(snip.cutter), @hair.on(snip.cutter))
  }

  // Nobody is cut for nothing. Some tile was hanging clearly below every tile of the other side.
  claim if result is some(snip) {
    any lock in sight.on(snip.cutter) {
      any low in lock {
        every other in sight.on(snip.cutter.other()) {
          every depth in other { depth + 6 <= low }
        }
      }
    }
  }

  // Hair never grows back.
  claim is_trimmed_from(@hair.left, old @hair.left)
  claim is_trimmed_from(@hair.right, old @hair.right)

  snip = try judge(sight)
  tiles = match snip.cutter {
    :left => trim(edit @hair.left, sight.left, snip.line)
    :right => trim(edit @hair.right, sight.right, snip.line)
  }

  @bands.push(Band { cutter: snip.cutter, tiles, fury })
  snip
}

spec fn is_trimmed_from(after: [Lock], before: [Lock]) -> Bool {
  after.size == before.size and every i, lock in after {
    lock.size <= before[i].size and lock == before[i][..lock.size]
  }
}

// What each lock had beyond the length that it has now, one lock after another.
pub spec fn lost_ends(before: [Lock], after: [Lock]) -> [Enamel] {
  last = before.size - 1
  if last < 0 or last >= after.size { return [] }
  lost_ends(before[..last], after[..last])
    + before[last][min(after[last].size, before[last].size)..]
}

// Cuts one side along a line, and returns what falls.
fn trim(edit locks: List<Lock>, depths: [List<Depth>], line: Depth) -> List<Enamel> {
  proved require is_sight_of(depths, locks)
  claim is_trimmed_from(locks, old locks)
  claim result == lost_ends(old locks, locks)
  claim every i, lock in locks { lock.size == tiles_kept(depths[i], line) }
  claim every i, lock in locks { lock.size == depths[i].size or result.size > 0 }
  claim every enamel: Enamel {
    in_locks(locks, enamel) + among(result, enamel) == in_locks(old locks, enamel)
  }

  var fallen = List<Enamel>()
  for i in 0..locks.size {
    kept = tiles_kept(depths[i], line)
    fallen.extend(locks[i][kept..])
    locks[i].truncate(kept)
  }

  fallen
}
