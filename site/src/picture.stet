// The canvas that shows the salon.
import browser
import ./clock
import ./gestures { Pad }
import ./paint/stage { Stage }
import ./salon/sitters { sitter_at }
import ./saving
import ./show

var is_wiped = false

// When the browser's graphics restart, it gives each canvas back blank, and the stage starts
// afresh.
fn keep_painting(canvas: HTMLCanvasElement) {
  loop {
    var stage = Stage(canvas)
    @is_wiped = false
    for used in stage.canvases() { used.on_contextrestored(_ => @is_wiped = true, once: true) }
    while not @is_wiped {
      stage.refresh(show.chair, saving.frieze, saving.newer_panels)
      _ = await Window.next_frame()
    }
  }
}

pub fn jump_to_picture() {
  Window.scroll_into_view("stage")
  Window.focus("stage")
}

// A floor that was up next brings the picture into view when its turn comes.
task follow_up_next {
  loop {
    await until show.next_number is not none
    await until show.next_number is none
    Window.scroll_into_view("stage")
  }
}

pub view Picture() {
  <div class="picture">
    <canvas
      id="stage"
      role="img"
      tabindex="-1"
      aria-label="{sitter_at(show.visit).title} sits between two pairs of scissors"
      on.mount={await keep_painting(element)}
    ></canvas>
    <ChinPad/>
  </div>
}

// This lies over the face. A drag holds the chin, and a tap pushes it away from the finger.
view ChinPad() {
  <Pad
    class="chin"
    class.still={clock.is_paused}
    aria-hidden="true"
    on.tap={show.touch(:gentle_nudge(value.other()))}
    on.drag={show.touch(:hold(value))}
    on.release={show.touch(:let_go)}
  >
    if show.is_seated and not (show.has_nudged or clock.is_paused) {
      <span>"‹ nudge ›"</span>
    }
  </Pad>
}
