// Lays the bands in the floor. Each is a slanted stroke that starts where the last one ended and
// crosses back over the middle, further for a bigger cut. Everything here is measured in tiles.
import ./haircut { Band }

// The floor has this many rows on each side of its middle one.
pub const reach = 12

pub type Row = Int where -reach <= it <= reach

// The place of one tile, by its left edge and its row.
pub data Spot { along: F64, row: Row }

pub type Stroke {
  pub readonly column: Int,
  pub readonly from: Row,
  pub readonly to: Row,
  pub readonly tiles: Size,
}
  // No stroke has more tiles than a square of its height, so none has to lie flat.
  claim @tiles <= rows_between(@from, @to) * rows_between(@from, @to)
  // It has a tile for each of its rows.
  claim rows_between(@from, @to) <= max(1, @tiles)

spec fn rows_between(from: Int, to: Int) -> Int { (to - from).abs() + 1 }

fn Stroke.rows(self) -> Int { (@to - @from).abs() + 1 }

// How many columns further on the last row is than the first.
fn Stroke.slant(self) -> Int { 1 + @rows() / 10 }

// The first column that's free after this stroke.
pub fn Stroke.end(self) -> Int { @column + @slant() + @tiles.ceil_div(@rows()) }

// The tiles are shared equally among the rows, and any that are left over swell the middle ones.
pub fn Stroke.spots(self) -> List<Spot> {
  // However big a cut is, the floor has room for all of it.
  claim result.size == @tiles

  // It reads as a rise or a fall: it covers each row from its start to its end and no other, and
  // that's at least as many rows as it has tiles in any one of them.
  claim every row: Int {
    width = result.count(spot => spot.row == row)
    (width > 0) == (@tiles > 0 and min(@from, @to) <= row <= max(@from, @to))
      and width <= rows_between(@from, @to)
  }

  rows = @rows()
  (share, spare) = (@tiles / rows, @tiles % rows)
  first_swollen = (rows - spare) / 2
  var spots = List<Spot>()
  for course in 0..rows {
    invariant spots.size == course * share + (course - first_swollen).clamp(0, spare)

    width = share + if first_swollen <= course < first_swollen + spare { 1 } else { 0 }

    // The thin rows at each end lie against the stroke that they join.
    inset = if spare > 0 and course >= first_swollen + spare { 1.0 } else { 0.0 }
    start = F64(@column) + inset + F64(@slant() * course) / F64(max(1, rows - 1))
    row = if @to < @from { @from - course } else { @from + course }
    spots.append(List.filled_by(width, i => Spot { along: start + F64(i), row }))
  }

  spots
}

pub fn lay(bands: [Band]) -> List<Stroke> {
  claim result.size == bands.size
  claim every i, stroke in result { stroke.tiles == bands[i].tiles.size }

  // The strokes join up, and none is laid over the one before.
  claim every i in 1..result.size {
    result[i].from == result[i - 1].to and result[i].column == result[i - 1].end()
  }

  var strokes = List<Stroke>()
  for i, band in bands {
    (column, from) = if strokes.last() is some(last) {
      (last.end(), last.to)
    } else {
      (0, swing_of(band.tiles.size))
    }

    strokes.push(stroke_of(band.tiles.size, column, from, i % 2 == 0))
  }

  strokes
}

// How many columns the whole zigzag takes.
pub fn length_of(bands: [Band]) -> Int { lay(bands).last()?.end() else 0 }

// How far past the middle row a cut of this size carries the zigzag.
fn swing_of(tiles: Size) -> Row { min(tiles.ceil_div(4), reach) }

// A stroke is about two tiles thick, unless it would run off the floor, when it thickens instead.
fn stroke_of(tiles: Size, column: Int, from: Row, is_rising: Bool) -> Stroke {
  swing = swing_of(tiles)
  distance = max(0, if is_rising { swing + from } else { swing - from })
  steps = min(distance, max(0, tiles - 1))
  Stroke { column, from, to: if is_rising { from - steps } else { from + steps }, tiles }
}
