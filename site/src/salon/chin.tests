import ./helpers { cuts_of, nudges, odette_after }

fn first_cut_after(touches: [(F64, Touch)]) -> Int { cuts_of(odette_after(touches))[0] }

test "one nudge teases the cutters a little, either way" {
  (side, snips, first_six) =
    each((Side.right, 30, [50, 42, 28, 20, 14, 11]), (Side.left, 33, [31, 16, 16, 11, 5, 13]))

  session = odette_after(nudges(side, 1))
  expect cuts_of(session).size == snips and cuts_of(session)[..6] == first_six
  expect session.floor().is_meddled and session.floor().bands[0].cutter == :left
}

test "each further nudge changes the first snip, up to the fourth" {
  expect [2, 3].map(times => first_cut_after(nudges(:left, times))) == [21, 12]
  expect [2, 3, 4, 5].map(times => first_cut_after(nudges(:right, times))) == [58, 68, 77, 77]
}

test "four nudges, five, and a drag to the stop all lay one floor" {
  dragged = odette_after([(2.0, :hold(1.0)), (2.0, :let_go)]).floor().bands
  expect dragged.size == 27
  for times in [4, 5] {
    expect odette_after(nudges(:right, times)).floor().bands == dragged
  }
}

test "nudges against the stop aren't saved up" {
  expect first_cut_after(nudges(:right, 6) + nudges(:left, 1)) == 68
}

test "a nudge each way leaves the floor as it would have been, but is meddling" {
  floor = odette_after(nudges(:right, 1) + nudges(:left, 1)).floor()
  expect floor.bands == odette_after([]).floor().bands
  expect (floor.bands.size, floor.overreactions, floor.is_meddled) == (32, 4, true)
}

test "a nudge wears off" {
  expect [1.0, 2.25].map(at => first_cut_after(nudges(:right, 1, at: at))) == [42, 53]
}

test "a nudge starts from wherever a drag has the chin, and doesn't let go of it" {
  var chin = Chin()
  chin.feel(:hold(0.05))
  chin.feel(:gentle_nudge(:left))
  chin.recover_a_step()
  expect (chin.tilt - 0.02).abs() < 1e-12 and chin.is_held
}
