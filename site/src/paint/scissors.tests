import math { tau }
import test_tabs
import ../helpers { Twin, colors_at, difference, is_under_bubble, is_under_line }
import ../salon/dials { Dials }
import ../salon/geometry { Point }
import ../salon/helpers as salon_helpers {
  blade_length, blade_tips, distance_to_blades, handle_radius,
}
import ../salon/stance { standing }

with test_tabs

// Whether nothing but this cutter could make the point differ from the empty room's.
fn is_clear(salon: Salon, empty: Salon, hair: [Point], side: Side, at: Point) -> Bool {
  is_on_sitter = at.x.abs() < 160.0
  is_on_stand =
    empty.sitting.scene == :arriving and (at.x - standing(side).at.x).abs() < 45.0 and at.y > 410.0
  is_on_hair = hair.any(tile => tile.distance_to(at) < 15.0)
  not (is_on_sitter
    or is_on_stand
    or is_on_hair
    or at.y > 560.0
    or is_under_bubble(salon, at)
    or is_under_line(salon, at))
}

fn ring(center: Point, radius: F64) -> List<Point> {
  List.filled_by(60, i => {
    angle = tau * F64(i) / 60.0
    Point { x: center.x + radius * angle.cos(), y: center.y + radius * angle.sin() }
  })
}

// How many of each part were seen, so that the test can't pass by looking at nothing.
data Seen { outline: Int = 0, tips: Int = 0, handles: Int = 0 }

// `empty` is a paused page whose cutters are somewhere else.
fn Seen.measure(edit self, twin: Twin, empty: Twin, side: Side) {
  (salon, stance) = (twin.salon, twin.salon.cutters.on(side))
  hair = salon.sitting.head.locks(side).flat_map(lock => lock.map(tile => tile.at))
    + salon.sitting.clippings.map(
      it => it.flight(salon.sitting.clock, Point { x: 0.0, y: 700.0 }).at
    )

  // Just beyond the figures, the room is untouched.
  tips = blade_tips(stance, side)
  around =
    ring(stance.at, handle_radius + 1.0).filter(at => distance_to_blades(stance, side, at) > 6.0)
  beyond = tips.map(tip => stance.at.toward(tip, (blade_length + 1.5) / blade_length))
  outline = (around + beyond).filter(at => is_clear(salon, empty.salon, hair, side, at))
  expect colors_at(twin.tab, outline) == colors_at(empty.tab, outline)
  @outline += outline.size

  // Just within them, there's a blade or a handle.
  steel = tips
    .map(tip => stance.at.toward(tip, 0.95))
    .filter(at => is_clear(salon, empty.salon, hair, side, at))
  for at in steel {
    expect colors_at(twin.tab, [at]) != colors_at(empty.tab, [at])
  }

  @tips += steel.size

  // The line, and the glow behind the tiles that hang below it, have a handle's color too.
  tint = if side == :left { 0xff5468 } else { 0x5aa2ff }
  below = snip_in_view(salon.sitting)?.line else 10_000
  glowing = salon.sitting.head.locks(side).flat_map(lock => lock.filter(it => it.depth() > below))
  loops = ring(stance.at, handle_radius - 9.0).filter(at => {
    at.x.abs() > stance.at.x.abs()
      and not is_under_line(salon, at)
      and glowing.all(tile => tile.at.distance_to(at) > 13.0)
  })

  if colors_at(twin.tab, loops).any(color => difference(color, tint) == 0) { @handles += 1 }
}

// salon.tests keeps scissors of these figures in the picture, whatever the hair and the meddling.
test "hovering, aiming, tugging or cutting, the scissors are the size that's allowed for" {
  set_time_limit(240s)

  // This is the room before the first sitter has rolled in.
  empty = Twin(1, Dials {})
  empty.tab.click("Pause")
  var twin = Twin(4, Dials { curliness: 6, rivalry: 10 })
  var seen = Seen {}, scenes = List<Text>()
  while twin.salon.sitting.scene != :bowing {
    twin.next_frame()

    // Until the hair is shorter, the cutters are down among the clippings.
    if twin.salon.sitting.head.haircut.bands.size < 4 { continue }
    scene = match twin.salon.sitting.scene {
      :settling => "both hover"
      :aiming(side) => "{side.title} aims"
      :tugging(side) if twin.salon.sitting.progress() > 0.3 => "{side.title} tugs"
      :cutting(cut) => "{cut.snip.cutter.title} cuts"
      else => continue
    }

    if scenes.count(other => other == scene) == 2 { continue }
    scenes.push(scene)
    for side in Side.all { seen.measure(twin, empty, side) }
  }

  expect Set.of(scenes).size == 7
  expect seen.handles == 2 * scenes.size and seen.tips > 10 and seen.outline > 500
}

test "standing or bowing, the scissors are the size that's allowed for" {
  set_time_limit(240s)
  dials = Dials { curliness: 10, rivalry: 0 }
  var twin = Twin(4, dials), empty = Twin(4, dials)

  // The last tufts keep the cutters up by the crown, and clear of where they'll stand.
  twin.set_pace(5)
  empty.set_pace(5)
  while twin.salon.sitting.head.share_lost() < 0.95 { twin.next_frame() }
  empty.tab.click("Pause")
  empty.salon = twin.salon
  twin.set_pace(1)

  var seen = Seen {}
  for (progress, bow) in [(0.2, 0.0), (0.6, 1.0)] {
    while twin.salon.sitting.scene != :bowing or twin.salon.sitting.progress() < progress {
      twin.next_frame()
    }

    for side in Side.all {
      expect twin.salon.cutters.on(side).at.distance_to(standing(side, bow: bow).at) < 1.0
      seen.measure(twin, empty, side)
    }
  }

  // Bowed blades are in front of the sitter, so the tips are seen only while they stand.
  expect seen.handles == 4 and seen.tips == 4 and seen.outline > 80
}
