import test_tabs { TestColor }
import ../helpers { Twin, colors_at, difference, is_under_bubble, is_under_line, tally }
import ../rules/haircut { Enamel }
import ../rules/level { hem, judge }
import ../salon/dials { Dials }
import ../salon/geometry { Point }
import ../salon/helpers as salon_helpers { distance_to_blades, handle_radius }

with test_tabs

fn enamel_of(color: TestColor) -> Enamel? {
  Enamel.all.first_where(
    enamel => difference(color, [0x8fe3c2, 0xff9fbe, 0xffe08a][Int(enamel)]) <= 12
  )
}

// Whether the tile, or the cord that it's strung on, may be painted at this point.
fn reaches(tile: Tile, at: Point) -> Bool {
  (x, y, sin, cos) = (at.x - tile.at.x, at.y - tile.at.y, tile.angle.sin(), tile.angle.cos())
  x.hypot(y) < 10.0
    or ((x * cos + y * sin).abs() < tile.width / 2.0 + 1.5 and (y * cos - x * sin).abs() < 8.0)
}

fn is_hidden(salon: Salon, at: Point) -> Bool {
  is_under_bubble(salon, at) or Side.all.any(side => {
    stance = salon.cutters.on(side)
    is_behind_screw = side.sign * (at.x - stance.at.x) > -25.0
    distance_to_blades(stance, side, at) < 16.0
      or stance.at.distance_to(at) < if is_behind_screw { handle_radius } else { 44.0 }
  })
}

// Reads the last three tiles of each lock, and every fifth of the rest, unless something is in
// front of them. Returns how many it read.
fn read_hair(twin: Twin) -> Int {
  head = twin.salon.sitting.head
  locks = head.locks(:left) + head.locks(:right)
  var tiles = List<Tile>()
  for lock in locks {
    for place, tile in lock {
      if place < lock.size - 3 and (place + head.haircut.bands.size) % 5 != 0 { continue }
      if is_hidden(twin.salon, tile.at) or is_under_line(twin.salon, tile.at) { continue }
      if locks.sum(other => other.count(near => reaches(near, tile.at))) == 1 { tiles.push(tile) }
    }
  }

  colors = colors_at(twin.tab, tiles.map(tile => tile.at))
  for i, tile in tiles { expect enamel_of(colors[i]) == tile.enamel }
  tiles.size
}

// No hair shows below what the cutters take for a side's lowest point.
fn read_below_hem(twin: Twin, side: Side) {
  y = F64(hem(twin.salon.sitting.head.sight().on(side))) + 6.0

  // Any lower, and there may be clippings bouncing.
  if y > 560.0 { return }
  points = List.filled_by(36, i => Point { x: side.sign * (60.0 + 5.0 * F64(i)), y })
  other = twin.salon.sitting.head.locks(side.other())
  clear = points.filter(at => not other.any(lock => lock.any(tile => reaches(tile, at))))
  expect colors_at(twin.tab, clear).filter_map(enamel_of) == []
}

test "before every snip of every style, the hair that's painted is the hair that's judged" {
  set_time_limit(10m)
  visit = each(1..=6)
  var twin = Twin(visit, Dials { curliness: 2 * (visit - 1), rivalry: 10 })
  var snips_read = 0, tiles_read = 0, lines_read = 0
  while twin.salon.sitting.scene != :bowing {
    twin.next_frame()
    head = twin.salon.sitting.head
    is_about_to_cut = twin.salon.sitting.scene is :aiming(_) | :tugging(_)
    if not is_about_to_cut or twin.salon.sitting.progress() < 0.5 { continue }
    if head.haircut.bands.size < snips_read { continue }

    expect tally(twin.tab)[0] == head.haircut.tiles_left()
    snips_read += 1
    tiles_read += read_hair(twin)
    for side in Side.all { read_below_hem(twin, side) }

    snip = judge(head.sight()) else continue
    on_line = Point { x: 0.0, y: F64(snip.line) }
    if snip.line == 0 or is_hidden(twin.salon, on_line) { continue }
    tint = if snip.cutter == :left { 0xff5468 } else { 0x5aa2ff }
    expect difference(colors_at(twin.tab, [on_line])[0], tint) == 0
    lines_read += 1
  }

  expect snips_read == twin.salon.sitting.head.haircut.bands.size
  expect tiles_read > 40 * snips_read and 2 * lines_read > snips_read
}
