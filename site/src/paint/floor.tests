test "the floor's middle and its edges stay put, however it's squeezed" {
  (short, long) = (Extent { columns: 30.0, reach: 16.0 }, Extent { columns: 200.0, reach: 16.0 })
  expect floor_bed(1400.0, short).point(Spot { along: 0.0, row: 0 }).x == -616.0
  expect floor_bed(840.0, long).point(Spot { along: 199.0, row: 0 }).x == 398.0
  reach = each(16, 32)
  bed = floor_bed(840.0, Extent { ..short, reach: F64(reach) })
  expect [-reach, 0, reach].map(row => bed.point(Spot { along: 0.0, row }).y)
    == [606.25, 710.25, 814.25]
}
