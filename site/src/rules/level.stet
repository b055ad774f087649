// How the cutters judge a head. They go only by how low each tile hangs in the picture.
import ./sides { Both, Side }

// The least unevenness that anyone could be expected to see, which is half a tile.
pub const visible_gap = 6

// A distance down from the top of the picture.
pub type Depth = Int where 0 <= it <= 10_000

// How low each tile of one side hangs, lock by lock, from the root to the tip.
pub type Depths = List<List<Depth>>

// The cutter's side hangs lower by `gap`, and is to be cut along `line`.
pub data Snip { cutter: Side, line: Depth, gap: Int }

// The lowest point of one side. For a bald side that's the top of the picture, so the only way to
// match it is to take everything.
pub fn hem(locks: [List<Depth>]) -> Depth {
  claim every lock in locks {
    every depth in lock { depth <= result }
  }

  claim result == 0 or any lock in locks { lock.has(result) }

  var lowest: Depth = 0
  for lock in locks { lowest = max(lowest, lock.max() else 0) }
  lowest
}

// Returns the snip that this sight calls for, or none if the two sides look level.
pub fn judge(sight: Both<Depths>) -> Snip? {
  claim (result is none) == ((hem(sight.left) - hem(sight.right)).abs() < 6)
  claim if result is some(snip) {
    snip.line == hem(sight.on(snip.cutter.other()))
      and snip.line + snip.gap == hem(sight.on(snip.cutter))
      and snip.gap >= 6
  }

  (left, right) = (hem(sight.left), hem(sight.right))
  gap = (left - right).abs()
  if gap < visible_gap { return none }
  Snip { cutter: if left > right { :left } else { :right }, line: min(left, right), gap }
}

// How many tiles a lock keeps. It parts at the first tile below the line, and whatever hangs from
// that tile goes too, even the end of a curl that has turned back up.
pub fn tiles_kept(lock: [Depth], line: Depth) -> Size {
  claim result <= lock.size
  claim every place in 0..result { lock[place] <= line }
  claim result == lock.size or lock[result] > line

  lock.find_where(depth => depth > line) else lock.size
}
