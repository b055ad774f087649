import ../rules/level { hem }
import ./dials { Notch }
import ./helpers { Meddle, run_sitting }
import ./sitters { style_at }

fn finished(style: Style, dials: Dials, seed: Int = 1) -> Sitting {
  var sitting = Sitting(style, seed)
  while sitting.scene != :gone {
    run_sitting(edit sitting, 0.25, dials)
    if sitting.clock > 300.0 { panic("the haircut never ends") }
  }

  sitting
}

fn Sitting.cuts(self) -> List<Int> { @head.haircut.bands.map(band => Int(band.tiles.size)) }

test "every sitter goes home bald, with every tile in the floor" (style: Style) {
  sitting = finished(style, Dials { curliness: each(0, 3, 10), rivalry: each(0, 4, 10) })
  expect sitting.head.haircut.tiles_left() == 0
  expect sitting.cuts().sum() == Head(style).haircut.tiles_left()
  set = sitting.head.haircut.bands.flat_map(band => band.tiles.map(tile => (band.cutter, tile)))
  expect sitting.clippings.map(clipping => (clipping.cutter, clipping.tile.enamel)) == set
  expect sitting.head.haircut.bands[..2].map(band => band.cutter) == [Side.left, Side.right]
}

test "each snip is level with the other side, and answers a gap that was showing" (style: Style) {
  var sitting = Sitting(style, 2)
  while sitting.scene != :gone {
    run_sitting(edit sitting, 0.25, Dials { curliness: 5, rivalry: 8 })
    :cutting(cut) = sitting.scene else continue
    sight = sitting.head.sight()
    expect hem(sight.on(cut.snip.cutter.other())) == cut.snip.line
    expect hem(sight.on(cut.snip.cutter)) <= cut.snip.line
    expect cut.tiles.any(tile => tile.depth() >= cut.snip.line + 6)
  }
}

test "with no rivalry, the cuts narrow and nobody overreacts" (style: Style) {
  sitting = finished(style, Dials { curliness: 0, rivalry: 0 })
  cuts = sitting.cuts()
  expect cuts[0] > cuts[1] > cuts[2]
  expect sitting.overreactions == 0
}

test "an overreaction takes far more than the cut before it" (style: Style) {
  var sitting = Sitting(style, 1)
  while sitting.overreactions == 0 or sitting.scene is not :cutting(_) {
    run_sitting(edit sitting, 0.25, Dials {})
  }

  cuts = sitting.cuts().reversed()
  expect cuts[0] >= cuts[1] + 15
}

test "each dial clearly changes the pattern" (style: Style) {
  calm = finished(style, Dials { curliness: 0, rivalry: 0 })
  curly = finished(style, Dials { curliness: 10, rivalry: 0 })
  bitter = finished(style, Dials { curliness: 0, rivalry: 10 })
  expect calm.cuts().size > 2 * curly.cuts().size and curly.overreactions == 0
  expect calm.cuts().size > 2 * bitter.cuts().size and bitter.overreactions >= 4
}

// The first cut is at 2.6 seconds.
fn first_cut_if_nudged(toward: Side, at: F64, times: Int) -> (Side, Int) {
  var sitting = Sitting(:bell, 1)
  run_sitting(edit sitting, at, Dials {})
  for _ in 0..times { sitting.touch(:gentle_nudge(toward)) }

  run_sitting(edit sitting, 2.7 - at, Dials {})
  (sitting.head.haircut.bands[0].cutter, sitting.cuts()[0])
}

test "a nudge does the most harm just before the blades close" {
  expect first_cut_if_nudged(:right, 2.2, times: 2).1
    > first_cut_if_nudged(:right, 0.2, times: 2).1 + 15
}

test "if nudges make the other side the lower one, it's the other cutter who snips" {
  expect first_cut_if_nudged(:left, 2.2, times: 4).0 == :right
}

test "no amount of meddling loses a tile, or stops the haircut from ending" (
  style: Style,
  meddling: List<(Dials, Side, i8)>,
) {
  set_time_limit(120s)
  var sitting = Sitting(style, meddling.size)
  for (dials, side, shift) in meddling {
    sitting.touch(if shift % 2 == 0 { :hold(F64(shift) / 200.0) } else { :let_go })
    sitting.touch(:gentle_nudge(side))
    run_sitting(edit sitting, 0.9, dials)
  }

  while sitting.scene != :gone {
    run_sitting(edit sitting, 5.0, meddling.last()?.0 else Dials {})
    expect sitting.clock < 400.0 + F64(meddling.size)
  }

  expect sitting.clippings.size == Head(style).haircut.tiles_left()
  expect sitting.head.haircut.bands.count(band => band.fury is not none) == sitting.overreactions
}

fn scene_after_jogging_a_truce(touch: Touch) -> Scene {
  var sitting = Sitting(:bell, 1)
  dials = Dials { curliness: 0, rivalry: 0 }
  while sitting.scene != :agreeing { run_sitting(edit sitting, 0.05, dials) }

  sitting.touch(touch)
  run_sitting(edit sitting, 0.7, dials)
  sitting.scene
}

test "a jog ends a truce: with a snip if it tips the head, and with a sneeze if it doesn't" {
  expect scene_after_jogging_a_truce(:gentle_nudge(:right)) == :aiming(:left)
  expect scene_after_jogging_a_truce(:hold(0.0)) == :sneezing
}

// Either way, the chin is as far over as it goes, so these touches don't move it.
test "the haircut ends under an arrow key that's held down, or a hand that trembles" {
  touch = each(Touch.gentle_nudge(:left), Touch.hold(0.5))
  var sitting = Sitting(:bell, 1)
  while sitting.scene != :gone and sitting.clock < 300.0 {
    sitting.touch(touch)
    run_sitting(edit sitting, 1.0 / 30.0, Dials {})
  }

  expect sitting.head.haircut.tiles_left() == 0
}

type Eighths = Int where 1 <= it <= 16

// Each piece of meddling is followed by a wait, in eighths of a second.
type Habit = List<(Meddle, Eighths)> where 1 <= it.size <= 6

test "under meddling that never stops, a snip or a sneeze comes every six seconds until baldness" (
  visit: u8,
  first_dials: Dials,
  habit: Habit,
) {
  set_time_limit(120s)
  var sitting = Sitting(style_at(visit), visit), dials = first_dials, last_event = 0.0
  while sitting.head.haircut.tiles_left() > 0 {
    for (meddle, eighths) in habit {
      if meddle is :turn(turned) { dials = turned }
      if meddle.touch() is some(touch) { sitting.touch(touch) }
      for _ in 0..eighths {
        run_sitting(edit sitting, 0.125, dials)
        if sitting.scene is :cutting(_) | :sneezing { last_event = sitting.scene_start }
        expect sitting.clock - last_event < 6.0 or sitting.head.haircut.tiles_left() == 0
      }
    }

    expect sitting.clock < 400.0
  }
}

// The haircut that the page gives this visitor, if the chin is left alone.
fn visited(visit: Int, curliness: Notch, rivalry: Notch) -> Sitting {
  finished(style_at(visit), Dials { curliness, rivalry }, seed: visit)
}

// For each snip, the row that each of its tiles sets in, from the stroke's start to its end.
fn Sitting.strokes(self) -> List<List<Int>> {
  var strokes = List<List<Int>>(), start = 0
  for tiles in @cuts() {
    strokes.push(@clippings[start..start + tiles].map(clipping => clipping.spot.row))
    start += tiles
  }

  strokes
}

fn is_flat(stroke: [Int]) -> Bool {
  rows = Set.of(stroke)
  rows.any(row => stroke.count(other => other == row) > rows.size)
}

test "Odette's curly floors have all their tiles, and no flat bar" {
  sitting = visited(1, 5, each(0, 10))
  expect sitting.clippings.size == 732
  expect sitting.strokes().filter(stroke => is_flat(stroke)) == []
}

// How far from the middle row each stroke ends.
fn Sitting.swings(self) -> List<Int> { @strokes().map(stroke => stroke[stroke.size - 1].abs()) }

// Plays on to the end, and returns the places of the snips that were seen to follow a tug.
fn Sitting.watch_for_tugs(edit self, dials: Dials) -> List<Int> {
  var tugs = List<Int>()
  while @scene != :gone {
    next = @head.haircut.bands.size
    if @scene is :tugging(_) and not tugs.has(next) { tugs.push(next) }
    run_sitting(edit self, 0.25, dials)
  }

  tugs
}

test "Barnaby's feud in bedsprings flares at its overreactions" {
  var sitting = Sitting(:mermaid, 2)
  tugs = sitting.watch_for_tugs(Dials { curliness: 10, rivalry: 10 })
  swings = sitting.swings()
  expect sitting.clippings.size == 781
  for snip in tugs[..3] { expect swings[snip] >= swings[snip - 1] + 2 }
}

test "ordinary strokes narrow with the cuts in bedsprings too" {
  sitting = visited(2, 10, 0)
  expect (sitting.overreactions, sitting.clippings.size) == (0, 781)
  (cuts, swings) = (sitting.cuts(), sitting.swings())
  expect cuts[6] > cuts[7] > cuts[8] > cuts[9]
  expect swings[6] > swings[7] > swings[8] > swings[9]
}

test "Odette's straight hair leaves a long, fine zigzag that narrows" {
  sitting = visited(1, 0, 0)
  swings = sitting.swings()
  expect swings.size > 50 and sitting.cuts().all(tiles => tiles < 40)
  expect swings[0] > swings[1] > swings[2]
}

test "the bands that are marked as overreactions are those that followed a tug" (style: Style) {
  var sitting = Sitting(style, 1)
  tugs = sitting.watch_for_tugs(Dials { rivalry: 7 })
  expect tugs.size > 0
  for snip, band in sitting.head.haircut.bands {
    expect band.fury == if tugs.has(snip) { some(7) } else { none }
  }
}

fn Sitting.widest_swing(self) -> Int { @swings().max() else panic("nothing was cut") }

test "at any Curliness, Rivalry 0, 5 and 10 each swing plainly wider than the last" {
  set_time_limit(120s)
  (visit, curliness) = (each(1..=6), each(0..=10))
  widest = [0, 5, 10].map(rivalry => visited(visit, curliness, rivalry).widest_swing())
  expect widest[0] + 2 <= widest[1] and widest[1] + 2 <= widest[2]
}

test "at any Rivalry, bedsprings leave far fewer strokes than straight hair, and wider ones" {
  set_time_limit(120s)
  (visit, rivalry) = (each(1..=6), each(0..=10))
  (straight, curly) = (visited(visit, 0, rivalry), visited(visit, 10, rivalry))
  expect 3 * straight.cuts().size >= 4 * curly.cuts().size
  expect curly.swings()[2] >= straight.swings()[2] + 4
}

// The third snip is nudged, with the other cutter one snip from losing its temper.
test "an overreaction still flares if it answers a cut that nudges made huge" {
  (visit, dials) = (each(1..=6), Dials { curliness: each(0, 3, 10), rivalry: 10 })
  var sitting = Sitting(style_at(visit), visit)
  loop {
    run_sitting(edit sitting, 0.05, dials)
    if sitting.scene is :aiming(side) and sitting.head.haircut.bands.size == 2 {
      for _ in 0..4 { sitting.touch(:gentle_nudge(side.other())) }
      sitting.tempers.on(side.other()) = 0.9
      break
    }
  }

  expect sitting.watch_for_tugs(dials)[0] == 3
  expect sitting.cuts()[2] > visited(visit, dials.curliness, 10).cuts()[2] + 30
  expect sitting.swings()[3] >= sitting.swings()[2] + 2
}

test "a tug ends in a flare, however the chin is held against it" {
  var sitting = Sitting(:bell, 1)
  while sitting.scene is not :tugging(_) { run_sitting(edit sitting, 0.25, Dials {}) }

  sitting.touch(:hold(F64(each(-25..=25)) / 100.0))
  snip = sitting.watch_for_tugs(Dials {})[0]
  expect sitting.head.haircut.bands[snip].fury == 4
  expect sitting.swings()[snip] >= sitting.swings()[snip - 1] + min(2, sitting.cuts()[snip] - 1)
}
