// The zigzag in the floor, and the clippings that are on their way to it.
import browser
import ../rules/haircut { Band }
import ../rules/zigzag { Spot, lay, length_of, reach_of, spots_of, usual_reach }
import ../salon/clipping { Clipping, Flight }
import ../salon/geometry { Point, floor_top, mix, ramp, tile_size }
import ../salon/salon { Salon }
import ./enamel { Stamps, stamp }
import ./pen { Pen }
import ./scissors { color_of }

// The floor is seen at a slant, so its tiles look wider than they're deep.
pub const column_width = 8.0
pub const row_height = 6.5

// Where a mosaic lies: the start of its middle row, and the size of one tile.
pub data Bed { start: Point, width: F64, height: F64 }

pub fn Bed.point(self, spot: Spot) -> Point {
  Point { x: @start.x + (spot.along + 0.5) * @width, y: @start.y + F64(spot.row) * @height }
}

pub fn Bed.toward(self, other: Bed, share: F64) -> Bed {
  (width, height) = (mix(@width, other.width, share), mix(@height, other.height, share))
  Bed { start: @start.toward(other.start, share), width, height }
}

// A long or wild quarrel is squeezed up like a concertina, so that all of it stays in view.
pub fn floor_bed(room_width: F64, columns: F64, reach: F64) -> Bed {
  half = max(1.0, room_width / 2.0 - 20.0)
  start = Point { x: -min(half, 620.0), y: floor_top + 18.5 * row_height }
  width = min(column_width, (half - start.x) / max(columns, 1.0))
  Bed { start, width, height: row_height * F64(usual_reach) / reach }
}

// A haircut that's done over shares one scale with its original, at which both fit.
pub fn shared_bed(room_width: F64, columns: F64, reach: F64, original: [Band]) -> Bed {
  floor_bed(room_width, max(columns, F64(length_of(original))), max(reach, F64(reach_of(original))))
}

test "the floor's middle and its edges stay put, however it's squeezed" {
  expect floor_bed(1400.0, 30.0, 16.0).point(Spot { along: 0.0, row: 0 }).x == -616.0
  expect floor_bed(840.0, 200.0, 16.0).point(Spot { along: 199.0, row: 0 }).x == 398.0
  reach = each(16, 32)
  bed = floor_bed(840.0, 30.0, F64(reach))
  expect [-reach, 0, reach].map(row => bed.point(Spot { along: 0.0, row }).y)
    == [606.25, 710.25, 814.25]
}

pub fn paint_bands(pen: Pen, stamps: Stamps, bands: [Band], bed: Bed) {
  tiles = bands.flat_map(band => band.tiles.map(enamel => stamps.in_floor(enamel, band.cutter)))
  for i, spot in spots_of(bands) {
    stamp(pen, tiles[i], bed.point(spot), 0.0, bed.width, bed.height)
  }
}

// Goes round each stroke: along the starts of its rows, and back along their ends.
pub fn paint_outline(pen: Pen, bands: [Band], bed: Bed, strength: F64) {
  pen.save()
  pen.line_width = 1.5
  pen.line_join = :round
  for i, stroke in lay(bands) {
    var starts = List<Point>(), ends = List<Point>()
    (spots, heading) = (stroke.spots(), if stroke.to < stroke.from { -1.0 } else { 1.0 })
    for place, spot in spots {
      at = bed.point(spot)
      heights = [-heading, heading].map(edge => at.y + edge * bed.height / 2.0)
      for y in heights {
        if spots.get(place - 1)?.row != spot.row {
          starts.push(Point { x: at.x - bed.width / 2.0, y })
        }

        if spots.get(place + 1)?.row != spot.row {
          ends.push(Point { x: at.x + bed.width / 2.0, y })
        }
      }
    }

    pen.begin_path()
    for corner in starts + ends.reversed() { pen.line_to(corner.x, corner.y) }

    pen.close_path()
    pen.fill_style = color_of(bands[i].cutter)
    pen.stroke_style = color_of(bands[i].cutter)
    pen.global_alpha = 0.14 * strength
    pen.fill()
    pen.global_alpha = 0.6 * strength
    pen.stroke()
  }

  pen.restore()
}

pub fn paint_clippings(pen: Pen, stamps: Stamps, salon: Salon, bed: Bed) {
  for clipping in salon.sitting.clippings {
    flight = clipping.flight(salon.sitting.clock, bed.point(clipping.spot))
    paint_clipping(pen, stamps, clipping, flight, bed)
  }
}

// A tile takes on its cutter's tint as it settles.
fn paint_clipping(pen: Pen, stamps: Stamps, clipping: Clipping, flight: Flight, bed: Bed) {
  width = mix(clipping.tile.width, bed.width, flight.settled)
  height = mix(tile_size, bed.height, flight.settled)
  (enamel, tint) = (clipping.tile.enamel, ramp(flight.settled, 0.0, 0.7))
  if tint < 1.0 {
    stamp(pen, stamps.on_head(enamel), flight.at, flight.angle, width, height)
  }

  pen.global_alpha = tint
  stamp(pen, stamps.in_floor(enamel, clipping.cutter), flight.at, flight.angle, width, height)
  pen.global_alpha = 1
}
