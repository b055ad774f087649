import test_tabs { TestColor, css }
import ../helpers { Twin, colors_at, difference }
import ../rules/haircut { Enamel }
import ../rules/sides { Side }
import ../rules/zigzag { length_of, reach_of }
import ../salon/dials { Dials }
import ../salon/helpers as salon_helpers { handle_radius, wild_shifts }
import ./floor { extent_of, floor_bed }
import ./frame { Frame }
import ./panel { panel_bed }
import ./strip { next_slot }

// Mint, pink and butter in each cutter's tint, and then the bare floor.
const tints: List<(Int, (Side, Enamel)?)> = [
  (0xb8404a, (:left, :mint)),
  (0xf0436c, (:left, :pink)),
  (0xf8824c, (:left, :butter)),
  (0x22a0c8, (:right, :mint)),
  (0x5a55d2, (:right, :pink)),
  (0x5d8fdc, (:right, :butter)),
  (0xfbf4e4, none),
]

fn expect_tints(colors: [TestColor], clippings: [Clipping]) {
  expect colors.size == clippings.size and colors.size > 700
  for i, clipping in clippings {
    nearest = tints.min_by(tint => difference(colors[i], tint.0)) else panic("there are no tints")
    expect nearest.1 == (clipping.cutter, clipping.tile.enamel)
  }
}

fn room_width(twin: Twin) -> F64 {
  box = twin.tab.bounding_box(css("#stage"))
  820.0 * box.width / box.height
}

// Plays to the end, and looks for every clipping at the spot that it fell to: in the floor during
// the bow, and then in its panel below the salon and in the strip.
fn Twin.follow_tiles(edit self, width: Int, height: Int) {
  @set_pace(5)
  while @salon.sitting.scene != :bowing or @salon.sitting.progress() < 0.5 { @next_frame() }

  @set_pace(1)
  @tab.resize(width, height, pixel_ratio: 2.0)
  @next_frame()
  (bands, clippings) = (copy @salon.sitting.head.haircut.bands, copy @salon.sitting.clippings)
  floor = floor_bed(room_width(self), extent_of(bands))
  showing = clippings.filter(clipping => {
    Side.all.all(
      side => @salon.cutters.on(side).at.distance_to(floor.point(clipping.spot)) > handle_radius
    )
  })

  expect_tints(colors_at(@tab, showing.map(clipping => floor.point(clipping.spot))), showing)

  // A panel's tiles are too small to tell apart on a phone.
  while @salon.sitting.scene != :gone { @next_frame() }
  @tab.resize(2800, 1640, pixel_ratio: 2.0)
  @next_frame()

  canvas = css("figure:first-child canvas")
  box = @tab.bounding_box(canvas)
  panel = panel_bed(Frame { x: 0.0, y: 0.0, width: box.width, height: box.height }, bands)
  points = clippings.map(clipping => panel.point(clipping.spot))
  expect_tints(points.map(at => @tab.color_at(canvas, at.x, at.y)), clippings)

  slot = panel_bed(next_slot(1, room_width(self)), bands)
  expect_tints(colors_at(@tab, clippings.map(clipping => slot.point(clipping.spot))), clippings)
}

test "every tile of the longest zigzag shows on a phone's floor, and then in the frieze"
    with test_tabs {
  set_time_limit(240s)
  var twin = Twin(6, Dials { curliness: 0, rivalry: 0 })
  twin.follow_tiles(360, 740)
  expect length_of(twin.salon.sitting.head.haircut.bands) > 250
}

test "every tile shows on a floor that a dragged chin gave more rows, and then in the frieze"
    with test_tabs {
  set_time_limit(240s)
  var twin = Twin(2, Dials { curliness: 10, rivalry: 10 })
  face = twin.tab.bounding_box(css(".chin")).width
  twin.tab.point_at(css(".chin"), 100.0, 150.0)
  twin.tab.pointer_down()
  for shift in wild_shifts {
    // Beyond a quarter of the face's width, the chin goes no further.
    pixels = 0.6 * F64(shift)
    twin.tab.point_at(css(".chin"), 100.0 + pixels, 150.0)
    twin.salon.touch(:hold(pixels / face))
    for _ in 0..4 { twin.next_frame() }
  }

  // The last of those has to be held to the end, since it's the tenth snip that needs the rows.
  while twin.salon.sitting.scene != :bowing { twin.next_frame() }
  twin.tab.pointer_up()
  twin.salon.touch(:let_go)
  twin.follow_tiles(360, 740)
  expect reach_of(twin.salon.sitting.head.haircut.bands) == 19
}
