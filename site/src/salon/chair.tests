import ./dials { Dials }
import ./helpers { Meddle, calm, calm_floor, cuts_of, finish }

fn Chair.choose(edit self, floor: Floor, number: Int = 1) {
  @watch(rerun_of(floor, :saved(number)) else panic("there's no recording"))
}

fn Chair.play_until(edit self, has_come: fn(Session) -> Bool) {
  while not has_come(@session()) { @advance(0.25) }
}

fn Chair.play_snips(edit self, snips: Int) { @play_until(now => cuts_of(now).size == snips) }

fn Chair.see_out(edit self) {
  @play_until(now => now.salon.sitting.scene == :gone)
  @call_next()
}

fn Chair.tiles_left(self) -> Int { @session().salon.sitting.head.haircut.tiles_left() }

type Ending = watched_out | left_halfway | nudged_at_the_bow | switched

test "the visit that waits goes on as if nobody had left, however the replay ends" {
  var chair = Chair(Session(2, Dials {}))
  chair.play_snips(3)
  chair.choose(calm_floor(1))
  expect chair.session().dials == calm
  chair.play_snips(8)
  match each(Ending.watched_out, Ending.left_halfway, Ending.nudged_at_the_bow, Ending.switched) {
    :watched_out => chair.see_out()
    :left_halfway => chair.stop_watching()
    :nudged_at_the_bow => {
      chair.play_snips(17)
      chair.make(:touch(:gentle_nudge(:left)))
      chair.make(:turn(Dials { rivalry: 9 }))
      expect chair.session().dials == calm and chair.salon().sitting.chin.tilt == 0.0
      expect not chair.has_new_floor()
      chair.see_out()
    }
    :switched => {
      chair.choose(calm_floor(3))
      expect chair.tiles_left() == 764
      chair.see_out()
    }
  }

  expect (chair.role(), chair.tiles_left(), chair.session().dials) == (Role.visit, 665, Dials {})
  chair.play_until(now => now.is_bald())
  floor = chair.session().floor()
  expect (floor.bands.size, floor.overreactions) == (28, 3)
  expect floor == finish(Session(2, Dials {})).floor()
}

test "a floor that's chosen after the last snip is up next, and the latest choice wins" {
  var chair = Chair(finish(Session(2, calm)))
  chair.choose(calm_floor(4), number: 4)
  chair.choose(calm_floor(1))
  expect chair.role() == :visit and chair.up_next?.original == :saved(1)
  chair.see_out()
  expect (chair.role(), chair.tiles_left()) == (Role.replay, 732) and chair.up_next is none
  chair.see_out()
  expect (chair.role(), chair.tiles_left(), chair.session().dials) == (Role.visit, 764, calm)
}

test "a hand that lifts during a replay lets go of the waiting chin, and not the recorded one" {
  var dragged = Session(1, calm)
  dragged.make(:touch(:hold(0.1)))
  floor = finish(dragged).floor()
  var chair = Chair(Session(2, calm))
  chair.make(:touch(:hold(0.2)))
  chair.choose(floor)
  chair.play_snips(2)
  chair.make(:touch(:let_go))
  expect not chair.visit.salon.sitting.chin.is_held
  chair.play_until(now => now.is_bald())
  expect chair.role() == :replay and chair.session().floor().bands == floor.bands
  expect not chair.salon().sitting.chin.is_held
}

test "a feud from the sixth snip, or from the first, is a retake" {
  (snips, cuts) =
    each((5, "62 74 70 66 63 64 70 71 75 50 11 26 27 3"), (0, "62 74 70 96 109 93 91 51 9 32 37 8"))

  var chair = Chair(Session(2, Dials {}))
  chair.choose(calm_floor(1))
  chair.play_snips(snips)
  chair.make(:turn(calm))
  expect chair.role() == :replay
  chair.make(:turn(Dials { ..calm, rivalry: 10 }))
  chair.stop_watching()
  expect chair.takeover() == Takeover { original: :saved(1), first_snip: snips + 1 }
  chair.play_until(now => now.is_bald())
  expect chair.has_new_floor() and cuts_of(chair.session()).map(cut => "{cut}").join(" ") == cuts
  chair.see_out()
  expect (chair.role(), chair.tiles_left(), chair.session().dials) == (Role.visit, 781, Dials {})
}

test "taking over drops the rest of the recording, and lets go of its drag" {
  var dragged = Session(1, calm)
  for move in [Move.touch(:hold(0.1)), Move.turn(Dials {}), Move.touch(:gentle_nudge(:left))] {
    dragged.advance(4.0)
    dragged.make(move)
  }

  seconds = each(3.0, 5.0)
  var chair = Chair(Session(2, calm))
  chair.choose(finish(dragged).floor())
  chair.advance(seconds)
  expect chair.salon().sitting.chin.is_held == (seconds > 4.0)
  chair.make(:turn(Dials { ..calm, rivalry: 1 }))
  expect not chair.salon().sitting.chin.is_held
  chair.play_until(now => now.is_bald())
  expect chair.session().dials == Dials { ..calm, rivalry: 1 }
  expect chair.session().floor().is_meddled == (seconds > 4.0)
}

// Each piece of meddling comes after this many fiftieths of a second.
fn Chair.meddle(edit self, meddling: [(u8, Meddle)]) {
  for (wait, meddle) in meddling {
    @advance(F64(wait) / 50.0)
    @make(meddle.move())
  }

  while not @session().is_bald() { @advance(5.0) }
}

test "a retake keeps the earlier strokes, leaves the visit alone, and can itself be watched" (
  visit: u8,
  first: List<(u8, Meddle)>,
  second: List<(u8, Meddle)>,
) {
  set_time_limit(120s)
  var salon = Chair(Session(visit, calm)), chair = Chair(Session(2, calm))
  salon.meddle(first)
  original = salon.session().floor()
  chair.choose(original)
  chair.meddle(second)
  floor = chair.session().floor()
  if chair.takeover() is some(takeover) {
    kept = takeover.first_snip - 1
    expect floor.bands[..kept] == original.bands[..kept] and floor.bands.size > kept
  } else {
    expect floor == original
  }

  expect chair.visit.cues.size == 1 and chair.visit.salon.sitting.clock == 0.0
  chair.call_next()
  chair.choose(floor)
  chair.meddle([])
  expect chair.session().floor() == floor
}
