import ./dials { Dials }
import ./session { Session }
import ./sitting { Scene }

test "a snip is heard once, and then each of its tiles" {
  var sitting = Sitting(:bell, 1)
  var heard = List<Noise>()
  while sitting.clock < 4.0 {
    since = sitting.clock
    sitting.step(Dials {})
    heard.append(noises(sitting, since))
  }

  expect heard[0] == :snip(:left) and heard[1..].all(noise => noise is :tile(_))
  expect heard.size == 1 + sitting.clippings.size
}

fn goes_with(noise: Noise, scene: Scene) -> Bool {
  match scene {
    :cutting(cut) => noise == :snip(cut.snip.cutter)
    :tugging(_) => noise == :tug
    :agreeing => noise == :chime
    :sneezing => noise == :sneeze
    :bowing => noise == :fanfare
    else => false
  }
}

test "each snip, tug, truce and sneeze is heard as it begins, and the fanfare after them all" {
  frames_a_second = each(60.0, 4.0)
  var session = Session(1, Dials {}), heard = List<Noise>(), most_tiles = 0
  while session.salon.sitting.scene != :gone {
    before = copy session.salon.sitting
    session.advance(1.0 / frames_a_second)
    frame = noises(session.salon.sitting, before.clock)
    most_tiles = max(most_tiles, frame.count(noise => noise is :tile(_)))
    for noise in frame.filter(noise => noise is not :tile(_)) {
      expect goes_with(noise, session.salon.sitting.scene) and not goes_with(noise, before.scene)
      heard.push(noise)
    }
  }

  expect heard.count(noise => noise is :snip(_)) == 32
  expect [Noise.tug, Noise.chime, Noise.sneeze, Noise.fanfare].map(
    kind => heard.count(noise => noise == kind)
  ) == [4, 2, 2, 1]
  expect heard.last() == :fanfare and most_tiles == 3
}
