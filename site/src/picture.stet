// The canvas that shows the salon.
import browser
import ./paint/stage { Stage }
import ./salon/sitters { sitter_at }
import ./show

fn keep_painting(canvas: HTMLCanvasElement) {
  var stage = Stage(canvas)
  loop {
    stage.paint(show.salon)
    _ = await Window.next_frame()
  }
}

pub view Picture() {
  <div class="picture">
    <canvas
      id="stage"
      role="img"
      aria-label="{sitter_at(show.salon.visit).title} sits between two pairs of scissors"
      on.mount={await keep_painting(element)}
    ></canvas>
  </div>
}
