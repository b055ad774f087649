// The page's state, and the clock that drives it.
import ./salon/salon { Salon }
import ./salon/sitting { Dials }

pub var salon = Salon(1)

task run {
  var last_frame = await Window.next_frame()
  loop {
    now = await Window.next_frame()

    // A hidden tab gets no frames, so a long gap counts as a short one.
    @salon.advance(min(now - last_frame, 250.0) / 1000.0, Dials {})
    last_frame = now
  }
}
