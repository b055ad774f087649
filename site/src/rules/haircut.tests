fn small_head() -> Haircut {
  Haircut(Both { left: [[:mint, :pink, :butter], [:pink, :mint]], right: [[:butter]] })
}

test "what hung below the line becomes a band in the cutter's name" {
  var haircut = small_head()
  _ = haircut.even_up(Both { left: [[10, 20, 30], [10, 20]], right: [[15]] })
  expect haircut.hair == Both<List<Lock>> { left: [[:mint], [:pink]], right: [[:butter]] }
  expect haircut.bands == [Band { cutter: :left, tiles: [:pink, :butter, :mint] }]
  expect (haircut.weight(:left), haircut.weight(:right), haircut.tiles_left()) == (2, 1, 3)
}

test "a head that looks level is left alone, however lopsided its weight" {
  var haircut = small_head()
  expect haircut.even_up(Both { left: [[10, 20, 30], [10, 20]], right: [[28]] }) is none
  expect haircut == small_head()
}
