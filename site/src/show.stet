// The haircut that's on show, and what the viewer and the clock do to it.
import ./clock
import ./rules/sides { both }
import ./salon/chair { Chair, rerun_of }
import ./salon/chin { Touch }
import ./salon/dials { Dials, Notch }
import ./salon/noises { noises }
import ./salon/script
import ./salon/session { Session }
import ./salon/sitters { sitter_at }
import ./saving { Exhibit }
import ./sound

pub var chair = Chair(Session(saving.frieze.next_visit(), Dials {}))
pub var has_nudged = false

// Nothing reads this, but it's what makes time pass.
live ticker = clock.ticker(on.tick: advance(value))

// What the views say of it.
pub live role = @chair.role()
pub live visit = @chair.salon().visit
pub live dials = @chair.session().dials
pub live is_seated = @chair.salon().chair_position() == 0.0
pub live commentary = script.commentary(@chair.salon().sitting, sitter_at(@visit).title)
pub live tiles_left = @chair.session().haircut().tiles_left()
pub live tiles_cut = both(side => @chair.session().haircut().tiles_cut_by(side))

// The numbers of the floor that's being done over, and of the one that's up next.
pub live rerun_number = @chair.rerun.map(rerun => saving.number_of(rerun.original))
pub live next_number = @chair.up_next.map(rerun => saving.number_of(rerun.original))

pub fn set_curliness(curliness: Notch) { @chair.make(:turn(Dials { ..@dials, curliness })) }

pub fn set_rivalry(rivalry: Notch) { @chair.make(:turn(Dials { ..@dials, rivalry })) }

pub fn touch(chin: Touch) {
  if chin != :let_go {
    if clock.is_paused { return }
    @has_nudged = true
  }

  @chair.make(:touch(chin))
}

pub fn watch(exhibit: Exhibit) {
  rerun = rerun_of(exhibit.panel.floor, exhibit.mark) else return
  @chair.watch(rerun)
  clock.play()
}

pub fn stop_watching() { @chair.stop_watching() }

fn advance(seconds: F64) {
  since = @chair.salon().sitting.clock
  @chair.advance(seconds)
  for noise in noises(@chair.salon().sitting, since) { sound.play(noise) }

  if not saving.is_finished and @chair.new_floor() is some(floor) {
    saving.finish(floor, @chair.takeover())
  }

  if @chair.salon().sitting.scene == :gone {
    if saving.is_finished { saving.hang() }
    @chair.call_next()
  }
}
