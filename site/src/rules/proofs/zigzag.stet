// Lemmas for the floor's layout.
part of zigzag

proof fn stroke_fits_after(spots: [Spot], added: [Spot], start: Int, end: Int) {
  require is_measured(start, end), fit_between(spots, 0, start), fit_between(added, start, end)
  claim fit_between(spots + added, 0, end)

  // What was laid is within the longer floor.
  fits_wider(spots, 0, start, 0, end)

  // So is the new stroke.
  fits_wider(added, start, end, 0, end)

  // An old tile ends by the column where the new ones start.
  prove every a in spots {
    every b in added { are_apart(a, b) }
  } by {
    columns_keep_apart(a, b, start, end)
  }

  // That's every kind of pair.
  join_apart(spots, added)
}

proof fn fits_wider(spots: [Spot], start: Int, end: Int, sooner: Int, further: Int) {
  require 0 <= sooner <= start <= end <= further <= most_columns, fit_between(spots, start, end)
  claim fit_between(spots, sooner, further)

  prove every spot in spots { is_between(spot, sooner, further) } by {
    widen(spot, start, end, sooner, further)
  }
}

proof fn widen(spot: Spot, start: Int, end: Int, sooner: Int, further: Int) {
  require 0 <= sooner <= start <= end <= further <= most_columns, is_between(spot, start, end)
  claim is_between(spot, sooner, further)
}

proof fn join_apart(spots: [Spot], added: [Spot]) {
  require are_all_apart(spots), are_all_apart(added)
  require every a in spots {
    every b in added { are_apart(a, b) }
  }

  claim are_all_apart(spots + added)
}

proof fn columns_keep_apart(a: Spot, b: Spot, start: Int, end: Int) {
  require 0 <= start <= end <= most_columns, is_between(a, 0, start), is_between(b, start, end)
  claim are_a_tile_apart(a, b)
}

proof fn strokes_agree(bands: [Band], others: [Band], laid: Size) {
  require laid <= bands.size, laid <= others.size, bands[..laid] == others[..laid]
  claim lay(bands)[..laid] == lay(others)[..laid]

  if laid > 0 { strokes_agree(bands, others, laid - 1) }
}

proof fn squares_keep_order(rows: Int, swing: Int) {
  claim if 0 <= swing <= rows { (swing + 1) * (swing + 1) <= (rows + 1) * (rows + 1) }
  claim if 0 <= rows <= swing { rows * rows <= swing * swing }
}
