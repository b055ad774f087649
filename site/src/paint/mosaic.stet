// The zigzag in the floor, and the clippings that are on their way to it.
import browser
import ../rules/haircut { Band }
import ../rules/zigzag { Spot, lay, spots_of }
import ../salon/clipping { Clipping, Flight }
import ../salon/geometry { Point, mix, ramp, tile_size }
import ../salon/salon { Salon }
import ./enamel { Stamps, stamp }
import ./pen { Pen }
import ./scissors { color_of }

// Where a mosaic lies: the start of its middle row, and the size of one tile.
pub data Bed { start: Point, width: F64, height: F64 }

pub fn Bed.point(self, spot: Spot) -> Point {
  Point { x: @start.x + (spot.along + 0.5) * @width, y: @start.y + F64(spot.row) * @height }
}

pub fn Bed.toward(self, other: Bed, share: F64) -> Bed {
  (width, height) = (mix(@width, other.width, share), mix(@height, other.height, share))
  Bed { start: @start.toward(other.start, share), width, height }
}

pub fn paint_bands(pen: Pen, stamps: Stamps, bands: [Band], bed: Bed) {
  tiles = bands.flat_map(band => band.tiles.map(enamel => stamps.in_floor(enamel, band.cutter)))
  for i, spot in spots_of(bands) {
    stamp(pen, tiles[i], bed.point(spot), 0.0, bed.width, bed.height)
  }
}

// Goes round each stroke: along the starts of its rows, and back along their ends.
pub fn paint_outline(pen: Pen, bands: [Band], bed: Bed, strength: F64) {
  pen.save()
  pen.line_width = 1.5
  pen.line_join = :round
  for i, stroke in lay(bands) {
    var starts = List<Point>(), ends = List<Point>()
    (spots, heading) = (stroke.spots(), if stroke.to < stroke.from { -1.0 } else { 1.0 })
    for place, spot in spots {
      at = bed.point(spot)
      heights = [-heading, heading].map(edge => at.y + edge * bed.height / 2.0)
      for y in heights {
        if spots.get(place - 1)?.row != spot.row {
          starts.push(Point { x: at.x - bed.width / 2.0, y })
        }

        if spots.get(place + 1)?.row != spot.row {
          ends.push(Point { x: at.x + bed.width / 2.0, y })
        }
      }
    }

    pen.begin_path()
    for corner in starts + ends.reversed() { pen.line_to(corner.x, corner.y) }

    pen.close_path()
    pen.fill_style = color_of(bands[i].cutter)
    pen.stroke_style = color_of(bands[i].cutter)
    pen.global_alpha = 0.14 * strength
    pen.fill()
    pen.global_alpha = 0.6 * strength
    pen.stroke()
  }

  pen.restore()
}

pub fn paint_clippings(pen: Pen, stamps: Stamps, salon: Salon, bed: Bed) {
  for clipping in salon.sitting.clippings {
    flight = clipping.flight(salon.sitting.clock, bed.point(clipping.spot))
    paint_clipping(pen, stamps, clipping, flight, bed)
  }
}

// A tile takes on its cutter's tint as it settles.
fn paint_clipping(pen: Pen, stamps: Stamps, clipping: Clipping, flight: Flight, bed: Bed) {
  width = mix(clipping.tile.width, bed.width, flight.settled)
  height = mix(tile_size, bed.height, flight.settled)
  (enamel, tint) = (clipping.tile.enamel, ramp(flight.settled, 0.0, 0.7))
  if tint < 1.0 {
    stamp(pen, stamps.on_head(enamel), flight.at, flight.angle, width, height)
  }

  pen.global_alpha = tint
  stamp(pen, stamps.in_floor(enamel, clipping.cutter), flight.at, flight.angle, width, height)
  pen.global_alpha = 1
}
