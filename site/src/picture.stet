// The canvas that shows the salon.
import browser
import ./double_click
import ./hand { Hand }
import ./paint/stage { Stage }
import ./salon/sitters { sitter_at }
import ./show

var is_wiped = false

// When the browser's graphics restart, it gives each canvas back blank, and the stage starts
// afresh.
fn keep_painting(canvas: HTMLCanvasElement) {
  loop {
    var stage = Stage(canvas)
    @is_wiped = false
    for used in stage.canvases() { used.on_contextrestored(_ => @is_wiped = true, once: true) }
    while not @is_wiped {
      stage.refresh(show.chair, show.frieze, show.newer_panels)
      _ = await Window.next_frame()
    }
  }
}

pub view Picture() {
  <div class="picture">
    <canvas
      id="stage"
      role="img"
      tabindex="-1"
      aria-label="{sitter_at(show.chair.session().salon.visit).title} sits between two pairs of scissors"
      on.mount={await keep_painting(element)}
    ></canvas>
    <Chin/>
  </div>
}

// This lies over the face. A drag holds the chin, and a tap pushes it away from the finger.
view Chin() {
  var hand = Hand {}

  fn drag(event: PointerEvent) {
    if @hand.move(event) is some(grip) { show.touch(:hold(grip.shift(event))) }
  }

  fn release(event: PointerEvent, may_poke: Bool) {
    grip = @hand.lift(event) else return
    show.touch(:let_go)
    if grip.gesture == :tap and may_poke {
      show.touch(:gentle_nudge(if grip.start < event.width / 2.0 { :right } else { :left }))
    }
  }

  <div
    class="chin"
    class.still={show.is_paused}
    aria-hidden="true"
    on.pointerdown={if not double_click.is_second_half(event) { @hand.press(event) }}
    on.pointermove={drag(event)}
    on.pointerup={release(event, true)}
    on.pointercancel={release(event, false)}
  >
    if not (show.has_nudged or show.is_paused)
        and show.chair.session().salon.chair_position() == 0.0 {
      <span>"‹ nudge ›"</span>
    }
  </div>
}
