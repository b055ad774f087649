import icons { Icon }
import ./clock
import ./gestures { Slider }
import ./salon/dials { Notch, curliness_word, rivalry_word }
import ./show
import ./sound

pub view Controls() {
  <section class="controls" aria-label="Controls">
    <Dial
      label="Curliness"
      notch={show.dials.curliness}
      word={curliness_word(show.dials.curliness)}
      on.turn={show.set_curliness(value)}
    />
    <Dial
      label="Rivalry"
      notch={show.dials.rivalry}
      word={rivalry_word(show.dials.rivalry)}
      on.turn={show.set_rivalry(value)}
    />
    <Nudges/>
    <Playback/>
  </section>
}

view Dial(label: Str, notch: Notch, word: Str, on.turn: Notch) {
  <label>
    <span class="caption">{label} <em>{word}</em></span>
    <Slider
      label={label}
      notch={notch}
      aria-valuetext="{notch}, {word}"
      on.turn={on.turn(value)}
      // A slider keeps the arrow keys to itself, since elsewhere they nudge the chin.
      on.keydown={if event.key.starts_with("Arrow") { event.stop_propagation() }}
    />
  </label>
}

view Nudges() {
  <div class="buttons">
    <button
      class="primary"
      aria-label="Nudge the chin left"
      data-tip="Chin left"
      data-tip-keys="←"
      disabled={clock.is_paused}
      on.click={show.touch(:gentle_nudge(:left))}
    >
      <Icon name={icons.arrow_left}/>"Nudge"
    </button>
    <button
      class="primary"
      aria-label="Nudge the chin right"
      data-tip="Chin right"
      data-tip-keys="→"
      disabled={clock.is_paused}
      on.click={show.touch(:gentle_nudge(:right))}
    >
      "Nudge"<Icon name={icons.arrow_right}/>
    </button>
  </div>
  <p>"Or drag the chin. The worst moment is just before a snip."</p>
}

view Playback() {
  <div class="buttons" role="group" aria-label="Pace">
    for times in [1, 2, 5] {
      <button aria-pressed={clock.pace == times} on.click={clock.set_pace(times)}>
        "{times}×"
      </button>
    }
  </div>
  <div class="buttons">
    <button data-tip="Pause or play" data-tip-keys="P" on.click={clock.toggle_pause()}>
      <Icon name={if clock.is_paused { icons.play } else { icons.pause }}/>
      if clock.is_paused { "Play" } else { "Pause" }
    </button>
    <button aria-pressed={sound.is_on} on.click={sound.toggle()}>
      <Icon name={if sound.is_on { icons.volume_2 } else { icons.volume_x }}/>
      "Sound"
    </button>
  </div>
}
