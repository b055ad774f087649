// The page's state, and the clock that drives it.
import storage
import ./salon/chin { Touch }
import ./salon/dials { Dials, Notch }
import ./salon/frieze { Addition, Floor, Frieze, count_on }
import ./salon/noises { noises }
import ./salon/salon { Salon }
import ./sound

live saved = storage.slot("frieze", Frieze {})

// A floor is saved at the last snip, but its own tab leaves it out until it has slid up.
var underfoot: Addition? = none
pub live frieze = if @underfoot is some(own) { @saved.value.without(own) } else { @saved.value }

pub var salon = Salon(@frieze.next_visit())
pub var dials = Dials {}
pub var pace = 1
pub var is_paused = false
pub var has_nudged = false

pub fn set_curliness(curliness: Notch) { @dials.curliness = curliness }

pub fn set_rivalry(rivalry: Notch) { @dials.rivalry = rivalry }

pub fn set_pace(times: Int) { @pace = times }

pub fn toggle_pause() { @is_paused = not @is_paused }

pub fn touch(chin: Touch) {
  if chin != :let_go {
    if @is_paused { return }
    @has_nudged = true
  }

  @salon.touch(chin)
}

// Someone who'd rather things didn't move gets a still of the first snip, until they press Play.
task respect_reduced_motion {
  if Window.matches_media("(prefers-reduced-motion: reduce)") {
    @is_paused = true
    @salon.advance(2.4, @dials)
  }
}

task keep_time {
  run while not @is_paused

  var last_frame = await Window.next_frame()
  loop {
    now = await Window.next_frame()

    // A hidden tab gets no frames, so a long gap counts as a short one.
    advance(F64(@pace) * min(now - last_frame, 250.0) / 1000.0)
    last_frame = now
  }
}

fn advance(seconds: F64) {
  since = @salon.sitting.clock
  @salon.advance(seconds, @dials)
  for noise in noises(@salon.sitting, since) { sound.play(noise) }

  sitting = @salon.sitting
  if @underfoot is none and sitting.head.haircut.tiles_left() == 0 {
    save(sitting.floor(@salon.visit))
  }

  if @salon.sitting.scene == :gone { call_next_sitter() }
}

fn save(floor: Floor) {
  @underfoot = @saved.change(it => {
    addition = it.addition(floor)
    it.add(floor)
    addition
  })
}

fn call_next_sitter() {
  @underfoot = none
  @salon = Salon(count_on(@salon.visit))
}
