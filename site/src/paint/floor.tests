test "the floor's middle and its edges stay put, however it's squeezed" {
  expect floor_bed(1400.0, 30.0, 16.0).point(Spot { along: 0.0, row: 0 }).x == -616.0
  expect floor_bed(840.0, 200.0, 16.0).point(Spot { along: 199.0, row: 0 }).x == 398.0
  reach = each(16, 32)
  bed = floor_bed(840.0, 30.0, F64(reach))
  expect [-reach, 0, reach].map(row => bed.point(Spot { along: 0.0, row }).y)
    == [606.25, 710.25, 814.25]
}
