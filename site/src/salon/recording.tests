import ./chin { Touch }
import ./dials { Dials }
import ./frieze { Floor }
import ./helpers { cuts_of, finish }
import ./session { Session }

test "cues are read back to the last bit" (cues: List<Cue>, visit: Int, bands: List<Band>) {
  read = Recording(cues, visit, bands).cues(visit, bands) else panic("it can't be read")
  expect bytes.encode(read) == bytes.encode(cues)
}

fn meddled_floor(push: Touch = :gentle_nudge(:left)) -> Floor {
  var session = Session(1, Dials { curliness: 10, rivalry: 0 })
  for touch in [push, Touch.hold(0.1 / 3.0), Touch.let_go] {
    session.advance(2.3)
    session.make(:touch(touch))
  }

  session.make(:turn(Dials { curliness: 9, rivalry: 8 }))
  finish(session).floor()
}

test "a recording with any one character changed or cut off is unreadable" {
  floor = meddled_floor()
  text = floor.recording?.text else panic("there's no recording")
  expect floor.cues()?.size == 5
  for i in 0..text.size {
    other = if text[i] == '7' { "g" } else { "7" }
    for spoiled in [text[..i] + "", text[..i] + other + text[i + 1..]] {
      expect Floor { ..floor, recording: Recording { text: spoiled } }.cues() is none
    }
  }
}

test "a recording is no good for another floor" {
  var floor = meddled_floor()
  match each(0..4) {
    0 => floor.visit += 42
    1 => floor.bands[3].tiles.reverse()
    2 => floor.bands[3].fury = 2
    else => floor.bands[3].cutter = floor.bands[3].cutter.other()
  }

  expect floor.cues() is none
}

test "a floor is still read, whatever has taken its recording's place" {
  junk = each(`"junk"`, `""`, `7`, `null`, `[1,"a"]`, `{"cues":true}`, `"\ud800"`)
  floor = json.decode<Floor>(`{"visit":3,"bands":[],"overreactions":2,"recording":` + junk + `}`)
  expect (floor.visit, floor.overreactions) == (3, 2) and floor.cues() is none
}

test "a floor is meddled with only by a chin that's moved before the last snip" {
  var session = Session(1, Dials { curliness: 10 })
  session.make(:touch(:let_go))
  session.make(:turn(Dials { curliness: 9 }))
  session = finish(session)
  session.make(:touch(:gentle_nudge(:left)))
  expect not session.floor().is_meddled and meddled_floor().is_meddled
}

// If either of the next two fails, saved recordings no longer lay their floors. Keep the old way
// for them, as `shove` does, or else change `seal`, so that they're unreadable.
test "a recording from when nudges were stronger still lays its floor" {
  text = "1887754035 pQJfGEvdwTFDgiTQm9gACgDBUeDBHUDAOv4ZTALBUeDBfuTiERERERERoT8ZmQTBUeDAR04Z"
    + "5gbBMUOCJNCb2AgJGeYG"
  floor = Floor { ..meddled_floor(push: :shove(:left)), recording: Recording { text } }
  replay = finish(Session.following(1, floor.cues() else panic("it can't be read")))
  expect cuts_of(replay) == [83, 95, 70, 63, 85, 107, 79, 59, 35, 6, 23, 24, 3]
  expect replay.floor().bands == floor.bands
}

test "a recording with a gentle nudge still lays its floor" {
  text = "2296883590 pQJfGEvdwTFDgiTQm9gACgDBUeDB1d3AOv4ZTALBUeDBfuTiERERERERoT8ZmQTBUeDAR04Z"
    + "5gbBMUOCJNCb2AgJGeYG"
  floor = Floor { ..meddled_floor(), recording: Recording { text } }
  replay = finish(Session.following(1, floor.cues() else panic("it can't be read")))
  expect cuts_of(replay) == [48, 57, 75, 70, 59, 60, 62, 72, 85, 55, 11, 31, 38, 9]
  expect replay.floor().bands == floor.bands
}

test "cues that are out of order are no recording" {
  (floor, steps) = (meddled_floor(), each([0, 9, 8], [-1, 0, 0]))
  cues = steps.map(step => Cue { step, move: :touch(:let_go) })
  expect Floor { ..floor, recording: Recording(cues, floor.visit, floor.bands) }.cues() is none
}
