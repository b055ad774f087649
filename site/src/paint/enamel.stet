// The tiles themselves. Each kind is painted once, and then stamped wherever it's needed.
import browser
import ../rules/haircut { Enamel }
import ../rules/sides { Both, Side, both }
import ../salon/geometry { Point }
import ./pen { Pen, disc, line, scratch_pen, slab }

const stamp_pixels = 40

table color_of(enamel: Enamel) -> Str {
  :mint   => "#8fe3c2"
  :pink   => "#ff9fbe"
  :butter => "#ffe08a"
}

table tinted(enamel: Enamel, cutter: Side) -> Str {
  :mint   | :left  => "#b8404a"
  :pink   | :left  => "#f0436c"
  :butter | :left  => "#f8824c"
  :mint   | :right => "#22a0c8"
  :pink   | :right => "#5a55d2"
  :butter | :right => "#5d8fdc"
}

pub type Stamps { fresh: List<HTMLCanvasElement>, set: Both<List<HTMLCanvasElement>> }

pub fn Stamps.new() -> Stamps {
  Stamps {
    fresh: Enamel.all.map(enamel => glaze(color_of(enamel))),
    set: both(cutter => Enamel.all.map(enamel => glaze(tinted(enamel, cutter)))),
  }
}

pub fn Stamps.on_head(self, enamel: Enamel) -> HTMLCanvasElement { @fresh[Int(enamel)] }

pub fn Stamps.in_floor(self, enamel: Enamel, cutter: Side) -> HTMLCanvasElement {
  @set.on(cutter)[Int(enamel)]
}

pub fn Stamps.canvases(self) -> List<HTMLCanvasElement> { @fresh + @set.left + @set.right }

fn glaze(color: Str) -> HTMLCanvasElement {
  pen = scratch_pen(stamp_pixels, stamp_pixels)
  slab(pen, color, 1.5, 1.5, 37.0, 37.0, radius: 8.0)
  dome = pen.create_linear_gradient(8, 0, 30, 40)
  dome.add_color_stop(0, "#ffffff55")
  dome.add_color_stop(0.45, "#ffffff00")
  dome.add_color_stop(0.65, "#40204000")
  dome.add_color_stop(1, "#40204044")
  pen.fill_style = dome
  pen.fill()
  line(pen, "#ffffffd0", 3.5, "M8 17 Q8 8 19 8")
  disc(pen, "#ffffff55", 30.0, 31.0, 2.5)
  pen.canvas
}

pub fn stamp(pen: Pen, tile: HTMLCanvasElement, at: Point, angle: F64, width: F64, height: F64) {
  pen.save()
  pen.translate(at.x, at.y)
  pen.rotate(angle)
  pen.draw_image(tile, -width / 2.0, -height / 2.0, width, height)
  pen.restore()
}
