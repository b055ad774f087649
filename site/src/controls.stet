import browser
import icons { Icon }
import ./double_click
import ./hand { Hand, is_finger }
import ./salon/dials { Notch, curliness_word, rivalry_word }
import ./show
import ./sound

pub view Controls() {
  <section class="controls" aria-label="Controls">
    <Dial
      label="Curliness"
      notch={show.dials.curliness}
      word={curliness_word(show.dials.curliness)}
      on.turn={show.set_curliness(value)}
    />
    <Dial
      label="Rivalry"
      notch={show.dials.rivalry}
      word={rivalry_word(show.dials.rivalry)}
      on.turn={show.set_rivalry(value)}
    />
    <Nudges/>
    <Playback/>
  </section>
}

// The knob is 1rem wide, and stays inside the slider.
fn notch_at(x: F64, width: F64) -> Notch {
  rem = window.get_computed_style(document.document_element).get_property_value("font-size")
  knob = rem.strip_suffix("px")?.to_float() else panic("a font's size is worked out in pixels")
  (10.0 * (x - knob / 2.0) / (width - knob)).round().to_int_clamped(0, 10)
}

// The browser's slider turns as soon as it's touched, even by a finger that goes on to scroll. So
// it's heard only for the mouse and the keys, and a finger is followed here.
view Dial(label: Str, notch: Notch, word: Str, on.turn: Notch) {
  var hand = Hand {}
  var is_touched = false

  fn press(event: PointerEvent) {
    if not is_finger(event) { return }

    // Or the browser would follow a tap with a press of the mouse.
    event.prevent_default()
    if not double_click.is_second_half(event) { @hand.press(event) }
  }

  fn drag(event: PointerEvent) {
    if @hand.move(event) is not none { on.turn(notch_at(event.x, event.width)) }
  }

  fn release(event: PointerEvent) {
    grip = @hand.lift(event) else return
    if grip.gesture != :tap { return }
    on.turn(notch_at(grip.start, event.width))
    Window.focus("dial-{label}")
  }

  <label>
    <span class="caption">{label} <em>{word}</em></span>
    <input
      id="dial-{label}"
      type="range"
      min="0"
      max="10"
      aria-label={label}
      aria-valuetext="{notch}, {word}"
      value={notch}
      on.input={if not @is_touched { on.turn(value) }}
      on.touchstart={@is_touched = true}
      on.touchend={@is_touched = false}
      on.touchcancel={@is_touched = false}
      on.pointerdown={press(event)}
      on.pointermove={drag(event)}
      on.pointerup={release(event)}
      on.pointercancel={_ = @hand.lift(event)}
      // A slider keeps the arrow keys to itself, since elsewhere they nudge the chin.
      on.keydown={if event.key.starts_with("Arrow") { event.stop_propagation() }}
    />
  </label>
}

view Nudges() {
  <div class="buttons">
    <button
      class="primary"
      aria-label="Nudge the chin left"
      data-tip="Chin left"
      data-tip-keys="←"
      disabled={show.is_paused}
      on.click={show.touch(:gentle_nudge(:left))}
    >
      <Icon name={icons.arrow_left}/>"Nudge"
    </button>
    <button
      class="primary"
      aria-label="Nudge the chin right"
      data-tip="Chin right"
      data-tip-keys="→"
      disabled={show.is_paused}
      on.click={show.touch(:gentle_nudge(:right))}
    >
      "Nudge"<Icon name={icons.arrow_right}/>
    </button>
  </div>
  <p>"Or drag the chin. The worst moment is just before a snip."</p>
}

view Playback() {
  <div class="buttons" role="group" aria-label="Pace">
    for times in [1, 2, 5] {
      <button aria-pressed={show.pace == times} on.click={show.set_pace(times)}>"{times}×"</button>
    }
  </div>
  <div class="buttons">
    <button data-tip="Pause or play" data-tip-keys="P" on.click={show.toggle_pause()}>
      <Icon name={if show.is_paused { icons.play } else { icons.pause }}/>
      if show.is_paused { "Play" } else { "Pause" }
    </button>
    <button aria-pressed={sound.is_on} on.click={sound.toggle()}>
      <Icon name={if sound.is_on { icons.volume_2 } else { icons.volume_x }}/>
      "Sound"
    </button>
  </div>
}
