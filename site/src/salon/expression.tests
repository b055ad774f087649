import ./dials { Dials }
import ./helpers { Meddle, play }

fn is_drawable(face: Expression) -> Bool {
  face.smile.abs() <= 1.0
    and face.gaze.abs() <= 1.0
    and [face.worry, face.eyes_open, face.mouth_open].all(part => 0.0 <= part <= 1.0)
}

test "the face stays one that can be drawn, whatever the meddling" (
  visit: u8,
  dials: Dials,
  meddling: List<Meddle>,
) {
  set_time_limit(120s)
  _ = play(visit, dials, meddling, salon => { expect is_drawable(salon.face) })
}

// For each snip but an overreaction, the share of the hair that had gone and the face as it's
// aimed.
fn faces_before_snips(visit: Int, dials: Dials) -> List<(F64, Expression)> {
  var faces = Map<Int, (F64, Expression)>()
  _ = play(visit, dials, [], salon => {
    if salon.sitting.scene is :aiming(_) {
      (fallen, left) = (salon.sitting.clippings.size, salon.sitting.head.haircut.tiles_left())
      faces[fallen] = (F64(fallen) / F64(fallen + left), salon.face)
    }
  })

  faces.values()
}

test "over a haircut, trust gives way to alarm and then to resignation" {
  dials = Dials { curliness: each(0, 3, 6), rivalry: each(0, 4) }
  faces = faces_before_snips(each(1..=6), dials)
  (first, last) = (faces[0].1, faces[faces.size - 1].1)
  expect first.smile > 0.7 and first.worry < 0.05
  expect faces.any(((lost, face)) => 0.5 < lost < 0.85 and face.smile < -0.5 and face.worry > 0.8)
  expect -0.3 < last.smile < 0.0 and last.eyes_open < first.eyes_open

  // Until the alarm is at its worst, no snip cheers the sitter up.
  for i in 1..faces.size {
    (before, (lost, face)) = (faces[i - 1].1, faces[i])
    if lost < 0.7 {
      expect face.smile < before.smile + 0.001 and face.worry > before.worry - 0.001
    }
  }
}

test "the mood changes slowly, by at most a twentieth for each hundredth of the hair" {
  faces = faces_before_snips(each(1..=6), Dials { curliness: each(0, 10), rivalry: each(0, 10) })
  for i in 1..faces.size {
    ((lost_before, before), (lost, face)) = (faces[i - 1], faces[i])
    changes = [
      face.smile - before.smile,
      face.worry - before.worry,
      face.eyes_open - before.eyes_open,
    ]
    expect changes.all(change => change.abs() <= 5.0 * (lost - lost_before))
  }
}

test "the sitter watches the blades, winces at a tug, and beams on the way out" {
  var winces = 0
  salon = play(each(1..=6), Dials {}, [], salon => {
    if salon.sitting.progress() < 0.6 { return }
    if salon.sitting.scene is :aiming(side) { expect side.sign * salon.face.gaze > 0.9 }
    if salon.sitting.scene is :tugging(_) {
      expect salon.face.smile < -0.7 and salon.face.mouth_open > 0.5
      winces += 1
    }
  })

  expect winces > 0 and salon.face.smile > 0.99
}
