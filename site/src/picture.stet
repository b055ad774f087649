// The canvas that shows the salon.
import browser
import ./paint/stage { Stage }
import ./salon/sitters { sitter_at }
import ./show

fn keep_painting(canvas: HTMLCanvasElement) {
  var stage = Stage(canvas)
  loop {
    stage.refresh(show.chair, show.frieze, show.newer_panels)
    _ = await Window.next_frame()
  }
}

pub view Picture() {
  <div class="picture">
    <canvas
      id="stage"
      role="img"
      tabindex="-1"
      aria-label="{sitter_at(show.chair.session().salon.visit).title} sits between two pairs of scissors"
      on.mount={await keep_painting(element)}
    ></canvas>
    <Chin/>
  </div>
}

data Grip { pointer: Int, start: F64, has_moved: Bool = false }

// This lies over the face. A drag holds the chin, and a tap pushes it away from the finger.
view Chin() {
  var grip: Grip? = none

  // The first pointer keeps the chin. It may press again, if a menu swallowed its release.
  fn press(event: PointerEvent) {
    if event.button != 0 { return }
    if @grip is some(held) and held.pointer != event.id { return }
    @grip = Grip { pointer: event.id, start: event.x }
  }

  fn drag(event: PointerEvent) {
    held = @grip else return
    shift = (event.x - held.start) / event.width
    if held.pointer != event.id or not (held.has_moved or shift.abs() > 0.04) { return }
    @grip = Grip { ..held, has_moved: true }
    show.touch(:hold(shift))
  }

  fn release(event: PointerEvent, may_poke: Bool) {
    held = @grip else return
    if held.pointer != event.id { return }
    @grip = none
    show.touch(:let_go)
    if may_poke and not held.has_moved {
      show.touch(:gentle_nudge(if held.start < event.width / 2.0 { :right } else { :left }))
    }
  }

  <div
    class="chin"
    class.still={show.is_paused}
    aria-hidden="true"
    on.pointerdown={press(event)}
    on.pointermove={drag(event)}
    on.pointerup={release(event, true)}
    on.pointercancel={release(event, false)}
  >
    if not (show.has_nudged or show.is_paused)
        and show.chair.session().salon.chair_position() == 0.0 {
      <span>"‹ nudge ›"</span>
    }
  </div>
}
