// Lays the bands in the floor. Each is a slanted stroke that starts where the last one ended and
// crosses back over the middle, further for a bigger cut, and further still for an overreaction.
// Everything here is measured in tiles.
import ./haircut { Band, Fury }

part proofs/zigzag

// The floor has this many rows on each side of its middle one, unless a stroke needs more.
pub const usual_reach = 16

// How many rows further out a stroke has to end, for anyone to see it as a flare.
const least_flare = 2

// The place of one tile, by its left edge and by how many rows it is below the middle.
pub data Spot { along: F64, row: Int }

// A spot's place is a float, so claims about it allow for rounding, and stop at this many columns.
// A stroke takes at most two for each of its tiles, and no head has a thousand tiles.
const most_columns = 100_000
const rounding = 1e-6

// `b` is in another row, or at least a whole tile further along.
spec fn are_apart(a: Spot, b: Spot) -> Bool { a.row != b.row or are_a_tile_apart(a, b) }

spec fn are_a_tile_apart(a: Spot, b: Spot) -> Bool {
  opaque
  b.along - a.along >= 1.0 - rounding
}

spec fn are_all_apart(spots: [Spot]) -> Bool {
  opaque
  every later, spot in spots {
    every earlier in 0..later { are_apart(spots[earlier], spot) }
  }
}

// The whole tile lies between these two columns.
pub spec fn is_between(spot: Spot, start: Int, end: Int) -> Bool {
  opaque
  F64(start) - 1e-7 <= spot.along <= F64(end) - 1.0 + 1e-7
}

spec fn is_measured(start: Int, end: Int) -> Bool { 0 <= start <= end <= most_columns }

spec fn fit_between(spots: [Spot], start: Int, end: Int) -> Bool {
  are_all_apart(spots) and every spot in spots { is_between(spot, start, end) }
}

pub type Stroke {
  pub readonly column: Int,
  pub readonly from: Int,
  pub readonly to: Int,
  pub readonly tiles: Size,
}
  // No stroke has more tiles than a square of its height, so none has to lie flat.
  claim @tiles <= rows_between(@from, @to) * rows_between(@from, @to)
  // It has a tile for each of its rows.
  claim rows_between(@from, @to) <= max(1, @tiles)

spec fn rows_between(from: Int, to: Int) -> Int { (to - from).abs() + 1 }

fn Stroke.rows(self) -> Int { (@to - @from).abs() + 1 }

// How many columns further on the last row is than the first.
fn Stroke.slant(self) -> Int { 1 + @rows() / 6 }

// The first column that's free after this stroke.
pub fn Stroke.end(self) -> Int { @column + @slant() + @tiles.ceil_div(@rows()) }

// The tiles are shared equally among the rows, and any that are left over swell the middle ones.
pub fn Stroke.spots(self) -> List<Spot> {
  // However big a cut is, the floor has room for all of it.
  claim result.size == @tiles

  // It reads as a rise or a fall: it covers each row from its start to its end and no other, and
  // that's at least as many rows as it has tiles in any one of them.
  claim every row: Int {
    width = result.count(spot => spot.row == row)
    (width > 0) == (@tiles > 0 and min(@from, @to) <= row <= max(@from, @to))
      and width <= rows_between(@from, @to)
  }

  claim every spot in result { min(@from, @to) <= spot.row <= max(@from, @to) }

  // Its tiles keep to its own columns, and none lies on another.
  claim if is_measured(@column, @end()) { fit_between(result, @column, @end()) }

  rows = @rows()
  (share, spare) = (@tiles / rows, @tiles % rows)
  first_swollen = (rows - spare) / 2
  spec end = @column + @slant() + share + min(spare, 1)
  prove share >= 0 and @tiles.ceil_div(rows) == share + min(spare, 1)
  var spots = List<Spot>()
  for course in 0..rows {
    invariant spots.size == course * share + (course - first_swollen).clamp(0, spare)
    invariant every other: Int {
      laid = spots.count(spot => spot.row == other)
      steps = if @to < @from { @from - other } else { other - @from }
      (laid > 0) == (@tiles > 0 and 0 <= steps < course) and laid <= rows
    }

    invariant if is_measured(@column, end) { fit_between(spots, @column, end) }

    width = share + if first_swollen <= course < first_swollen + spare { 1 } else { 0 }

    // The thin rows at each end lie against the stroke that they join.
    inset = if spare > 0 and course >= first_swollen + spare { 1 } else { 0 }
    lean = lean_of(@slant(), course, max(1, rows - 1))
    row = if @to < @from { @from - course } else { @from + course }
    added = course_of(row, width, @column + inset, @slant(), lean)
    prove spots.count(spot => spot.row == row) == 0
    proof if is_measured(@column, end) {
      fits_wider(added, @column + inset, @column + inset + @slant() + width, @column, end)
      join_apart(spots, added)
    }

    spots.append(added)
  }

  spots
}

// How far a stroke has leaned forward, when it has taken `step` of its steps from row to row.
fn lean_of(slant: Int, step: Int, steps: Int) -> F64 {
  proved require 0 <= step <= steps, 1 <= steps < 6 * slant
  claim if slant <= most_columns { 0.0 <= result <= F64(slant) + 1e-9 }

  F64(slant * step) / F64(steps)
}

// One row's tiles, edge to edge. They start `lean` past their column, which is at most `slant`.
fn course_of(row: Int, width: Size, column: Int, slant: Int, lean: F64) -> List<Spot> {
  spec end = column + slant + width
  proved require slant >= 0, if slant <= most_columns { 0.0 <= lean <= F64(slant) + 1e-9 }
  claim result.size == width and every spot in result { spot.row == row }
  claim if is_measured(column, end) { fit_between(result, column, end) }

  start = F64(column) + lean
  List.filled_by(width, i => Spot { along: start + F64(i), row })
}

spec fn follows(stroke: Stroke, before: Stroke?, band: Band) -> Bool {
  opaque
  stroke_after(before, band) returns _ and stroke_after(before, band) == stroke
}

spec fn narrows_with_its_cut(stroke: Stroke) -> Bool {
  opaque
  across = rows_between(stroke.from, stroke.to) - 1 - stroke.from.abs()
  stroke.to.abs() == across.abs()
    and (across <= 0 or across * across < stroke.tiles)
    and (rows_between(stroke.from, stroke.to) == stroke.tiles
      or (across >= 0 and stroke.tiles <= (across + 1) * (across + 1)))
}

spec fn crosses(stroke: Stroke) -> Bool {
  stroke.from < 0 < stroke.to or stroke.to < 0 < stroke.from
}

// It ends on the far side exactly when it has a tile for each row from its start to a flare there.
spec fn crosses_if_it_can(stroke: Stroke) -> Bool {
  opaque
  out = stroke.from.abs()
  out == 0 or crosses(stroke) == (stroke.tiles >= rows_between(out, -(out + 2)))
}

// It ends `aim` rows beyond both its start and an ordinary stroke of its size, unless it runs out
// of tiles or reaches row 16 first. If it crosses the floor, it goes no further than that.
spec fn aims_for(stroke: Stroke, aim: Int) -> Bool {
  opaque
  (out, base) = (stroke.from.abs(), stroke.to.abs() - aim)
  is_stopped = rows_between(stroke.from, stroke.to) >= stroke.tiles or stroke.to.abs() >= 16
  (is_stopped or (base >= out and (base + 1) * (base + 1) >= stroke.tiles))
    and (not crosses(stroke) or base <= out or base * base < stroke.tiles)
}

pub fn lay(bands: [Band]) -> List<Stroke> {
  claim result.size == bands.size
  claim every i, stroke in result { stroke.tiles == bands[i].tiles.size }

  // The strokes join up, and none is laid over the one before.
  claim every i in 1..result.size {
    result[i].from == result[i - 1].to and result[i].column == result[i - 1].end()
  }

  // Nor is it laid over any earlier one.
  claim every later, stroke in result {
    stroke.column >= 0 and every earlier in 0..later { result[earlier].end() <= stroke.column }
  }

  // An overreaction ends at least two rows further from the middle than the stroke before it, or
  // as much further as its tiles could reach in single file.
  claim every i in 1..result.size {
    if bands[i].fury is not none {
      result[i].to.abs() >= result[i - 1].to.abs() + min(2, bands[i].tiles.size - 1)
    }
  }

  // It crosses the floor if it can, and aims for three rows up to Rivalry 5, and six at 10.
  claim every i, stroke in result {
    if bands[i].fury is some(fury) {
      crosses_if_it_can(stroke) and aims_for(stroke, max(3, fury / 2 + 1))
    }
  }

  // Any other stroke heads across the middle, and narrows with the square root of its cut, however
  // big that is. It only stops short if it's down to one tile a row.
  claim every i, stroke in result {
    if bands[i].fury is none and stroke.tiles > 0 { narrows_with_its_cut(stroke) }
  }

  // From the middle row there's no far side, so an ordinary stroke goes back the way the last came.
  claim every i in 1..result.size {
    if bands[i].fury is none
        and result[i].from == 0
        and result[i].to != 0
        and result[i - 1].from != 0 {
      (result[i].to > 0) == (result[i - 1].from > 0)
    }
  }

  // A stroke depends on nothing but its own band and the stroke before it.
  claim every i, stroke in result { follows(stroke, result.get(i - 1), bands[i]) }

  var strokes = List<Stroke>()
  for band in bands { strokes.push(stroke_after(strokes.last(), band)) }

  strokes
}

// The spots of a whole floor, in the order that their tiles were cut.
pub fn spots_of(bands: [Band]) -> List<Spot> {
  claim result.size == bands.sum(band => band.tiles.size)
  claim are_spots_of(result, lay(bands))

  // No two tiles overlap, whether they're of one stroke or of two, and none is past either end.
  claim if length_of(bands) <= most_columns { fit_between(result, 0, length_of(bands)) }

  // Every tile is in one of the floor's rows.
  claim every spot in result { spot.row.abs() <= reach_of(bands) }

  strokes = lay(bands)
  spec is_short = every stroke in strokes { is_measured(stroke.column, stroke.end()) }
  var spots = List<Spot>()
  for i, stroke in strokes {
    invariant spots.size == bands[..i].sum(band => band.tiles.size)
    invariant are_spots_of(spots, strokes[..i])
    invariant if is_short {
      fit_between(spots, 0, if i == 0 { 0 } else { strokes[i - 1].end() })
    }

    invariant every spot in spots {
      any laid in strokes { spot.row.abs() <= max(laid.from.abs(), laid.to.abs()) }
    }

    added = stroke.spots()
    proof if is_short { stroke_fits_after(spots, added, stroke.column, stroke.end()) }
    spots.append(added)
  }

  spots
}

pub spec fn are_spots_of(spots: [Spot], strokes: [Stroke]) -> Bool {
  (every stroke in strokes { stroke.spots() returns _ })
    and identical(spots, strokes.flat_map(stroke => stroke.spots()))
}

// However many snips come later, they move no stroke that has been laid.
pub proof fn later_snips_move_nothing(bands: [Band], laid: Size) {
  require laid <= bands.size
  claim lay(bands)[..laid] == lay(bands[..laid])

  strokes_agree(bands, bands[..laid], laid)
}

// How many columns the whole zigzag takes.
pub fn length_of(bands: [Band]) -> Int {
  claim result >= 0

  lay(bands).last()?.end() else 0
}

// How many rows its floor has on each side of the middle.
pub fn reach_of(bands: [Band]) -> Int {
  claim every stroke in lay(bands) { stroke.from.abs() <= result and stroke.to.abs() <= result }

  // It has 16, and gains only those that a stroke needs.
  claim result >= 16
  claim result == 16
    or any stroke in lay(bands) { max(stroke.from.abs(), stroke.to.abs()) == result }

  var reach = usual_reach
  for stroke in lay(bands) { reach = max(reach, max(stroke.from.abs(), stroke.to.abs())) }

  reach
}

// How far past the middle row a cut of this size carries the zigzag. With the square root, even a
// stroke that starts on the middle row is as tall as it's wide.
fn swing_of(tiles: Size) -> Int {
  claim result >= 0 and result * result < max(1, tiles) <= (result + 1) * (result + 1)

  max(0, tiles - 1).isqrt()
}

table extra_rows(fury: Fury) -> Int {
  0..=5 => 3
  6..=7 => 4
  8..=9 => 5
  else  => 6
}

// An overreaction outdoes both its own size and the last stroke. It stops at the floor's usual
// edge, unless it would then lie flat or fail to flare.
fn flare_of(tiles: Size, fury: Fury, last_swing: Int) -> Int {
  wanted = max(swing_of(tiles), last_swing) + extra_rows(fury)
  needed = max(swing_of(tiles), last_swing + least_flare)
  max(min(wanted, usual_reach), needed)
}

// A stroke that runs out of tiles stops short. If that leaves it on the side where it began, the
// next one goes on the same way, since turning back would leave it nowhere to go.
fn stroke_after(before: Stroke?, band: Band) -> Stroke {
  claim if band.fury is none and band.tiles.size > 0 { narrows_with_its_cut(result) }
  claim if band.fury is not none { crosses_if_it_can(result) }
  claim if band.fury is some(fury) { aims_for(result, max(3, fury / 2 + 1)) }

  (column, from, last_rose) = if before is some(last) {
    (last.end(), last.to, last.to < last.from)
  } else {
    (0, swing_of(band.tiles.size), false)
  }

  is_rising = if from == 0 { not last_rose } else { from > 0 }
  steps = steps_across(band, from.abs())
  to = if is_rising { from - steps } else { from + steps }
  proof if band.fury is some(fury) {
    squares_keep_order(to.abs() - max(3, fury / 2 + 1), swing_of(band.tiles.size))
  }

  Stroke { column, from, to, tiles: band.tiles.size }
}

// How many rows a stroke moves toward the far side, if it starts `last_swing` from the middle.
fn steps_across(band: Band, last_swing: Int) -> Int {
  proved require last_swing >= 0
  claim band.tiles.size <= (result.abs() + 1) * (result.abs() + 1)

  tiles = band.tiles.size
  most_steps = max(0, tiles - 1)
  fury = band.fury else return min(last_swing + swing_of(tiles), most_steps)
  flare = flare_of(tiles, fury, last_swing)
  if most_steps >= 2 * last_swing + least_flare { return min(last_swing + flare, most_steps) }

  // With too few tiles to flare on the far side, it flicks outward on this one.
  -min(max(flare - last_swing, swing_of(tiles)), most_steps)
}
