import ./dials { Dials }

test "a snip is heard once, and then each of its tiles" {
  var sitting = Sitting(:bell, 1)
  var heard = List<Noise>()
  while sitting.clock < 4.0 {
    since = sitting.clock
    sitting.advance(1.0 / 256.0, Dials {})
    heard.append(noises(sitting, since))
  }

  expect heard[0] == :snip(:left) and heard[1..].all(noise => noise is :tile(_))
  expect heard.size == 1 + sitting.clippings.size
}
