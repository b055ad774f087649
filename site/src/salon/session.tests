import ./helpers { Meddle, cuts_of, finish, play }

type Millis = Int where 0 <= it <= 1250

// Each piece of meddling is followed by one frame.
fn meddled_with(visit: Int, dials: Dials, meddling: [(Meddle, Millis)]) -> Session {
  var session = Session(visit, dials)
  for (meddle, millis) in meddling {
    session.make(meddle.move())
    session.advance(F64(millis) / 1000.0)
  }

  finish(session)
}

test "calm Odette's snips are the ones that they always were" {
  expect cuts_of(finish(Session(1, Dials { curliness: 10, rivalry: 0 })))
    == [62, 74, 70, 66, 63, 64, 70, 71, 55, 36, 27, 20, 16, 14, 13, 9, 2]
}

test "the frame rate doesn't change the pattern" {
  slow = finish(Session(1, Dials {}))
  expect cuts_of(finish(Session(1, Dials {}), frame: 1.0 / 144.0)) == cuts_of(slow)
}

test "taking down the cues doesn't change a haircut" (
  visit: u8,
  dials: Dials,
  moves: List<Meddle>,
) {
  set_time_limit(120s)
  plain = play(visit, dials, moves, _ => {}).sitting
  floor = meddled_with(visit, dials, moves.map(meddle => (meddle, 1000))).floor()
  expect floor.bands == plain.head.haircut.bands and floor.overreactions == plain.overreactions
  expect floor.dials == plain.steady_dials()
}

test "the cues lay the same floor again, whatever the frames of either haircut" (
  visit: u8,
  dials: Dials,
  meddling: List<(Meddle, Millis)>,
  frame: Millis,
) {
  set_time_limit(120s)
  original = meddled_with(visit, dials, meddling)
  replay = finish(Session.following(visit, original.cues), frame: 0.03 + F64(frame) / 1000.0)
  expect replay.floor() == original.floor()
  expect replay.played == original.cues.size
}

test "a drag all through a haircut is followed again, with frames shorter than a step" {
  (first_rate, second_rate) = each((60.0, 360.0), (360.0, 4.0))
  var original = Session(2, Dials { curliness: 10 })
  while not original.is_bald() {
    original.make(:touch(:hold(0.2 * (3.0 * original.salon.sitting.clock).sin())))
    original.advance(1.0 / first_rate)
  }

  replay = finish(Session.following(2, original.cues), frame: 1.0 / second_rate)
  expect replay.floor() == original.floor()
}

test "a move after the last snip is felt, but is no cue" {
  var session = finish(Session(1, Dials { curliness: 10 }))
  session.make(:touch(:gentle_nudge(:left)))
  session.make(:turn(Dials {}))
  expect session.cues.size == 1
    and session.dials == Dials {}
    and session.salon.sitting.chin.tilt > 0.0
}
