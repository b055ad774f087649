// How fast the salon's time passes, and whether it does.

pub var pace = 1
pub var is_paused = false

pub fn set_pace(times: Int) { @pace = times }

pub fn toggle_pause() { @is_paused = not @is_paused }

pub fn play() { @is_paused = false }

// Each tick says how many of the salon's seconds have passed.
pub helper ticker(on.tick: F64) {
  // Someone who'd rather things didn't move gets a still of the first snip, until they press Play.
  task respect_reduced_motion {
    if Window.matches_media("(prefers-reduced-motion: reduce)") {
      @is_paused = true
      on.tick(2.4)
    }
  }

  task keep_time {
    run while not @is_paused

    var last_frame = await Window.next_frame()
    loop {
      now = await Window.next_frame()

      // A hidden tab gets no frames, so a long gap counts as a short one.
      on.tick(F64(@pace) * min(now - last_frame, 250.0) / 1000.0)
      last_frame = now
    }
  }
}
