test "every lock descends from the parting to the hem, edge to edge" (style: Style) {
  for lock in style.locks(0.0) {
    expect lock[0].at.x == 7.0
    expect style.hem - tile_size - 1.0 < lock[lock.size - 1].at.y <= style.hem
    for place in 1..lock.size {
      expect lock[place].at.y > lock[place - 1].at.y
      expect lock[place].at.distance_to(lock[place - 1].at).is_near(tile_size, 1.0)
    }
  }
}

test "every style has plenty of all three enamels" (style: Style, enamel: Enamel) {
  expect style.locks(0.0).sum(lock => lock.count(tile => tile.enamel == enamel)) > 60
}
