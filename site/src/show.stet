// The page's state, and the clock that drives it.
import json
import storage
import ./salon/chair { Chair, rerun_of }
import ./salon/chin { Touch }
import ./salon/dials { Dials, Notch }
import ./salon/frieze { Frieze, Panel }
import ./salon/keeper { Keeper, Mark }
import ./salon/noises { noises }
import ./salon/session { Session }
import ./sound

const frieze_key = "frieze"

pub data Exhibit { panel: Panel, mark: Mark, is_saved: Bool }

// This is only read. A slot whose save has failed passes off its own value as the saved one, and
// stops hearing other tabs.
live saved = storage.slot(frieze_key, Frieze {})

var keeper = Keeper()
pub live frieze = @keeper.on_show(@saved.value)
pub live newer_panels = @keeper.newer_panels(@saved.value)

// The panels for the gallery, with the newest first. If what's stored turns unreadable, none is
// saved, though the slot holds on to them until the next save puts them back.
pub live exhibits = @keeper.marked_panels(@saved.value).reversed().map(((panel, mark)) => {
  Exhibit { panel, mark, is_saved: mark is :saved(_) and not @saved.is_unreadable }
})

// This counts the floor in the salon too, from its last snip on.
pub live unsaved_floors = @keeper.unsaved().size

pub var chair = Chair(Session(@frieze.next_visit(), Dials {}))
pub live dials = @chair.session().dials

// The numbers of the floor that's being done over, and of the one that's up next.
pub live rerun_number = @chair.rerun.map(rerun => @keeper.number_of(rerun.original, @saved.value))
pub live next_number = @chair.up_next.map(rerun => @keeper.number_of(rerun.original, @saved.value))

pub var pace = 1
pub var is_paused = false
pub var has_nudged = false

pub fn set_curliness(curliness: Notch) { @chair.make(:turn(Dials { ..@dials, curliness })) }

pub fn set_rivalry(rivalry: Notch) { @chair.make(:turn(Dials { ..@dials, rivalry })) }

pub fn set_pace(times: Int) { @pace = times }

pub fn toggle_pause() { @is_paused = not @is_paused }

pub fn touch(chin: Touch) {
  if chin != :let_go {
    if @is_paused { return }
    @has_nudged = true
  }

  @chair.make(:touch(chin))
}

pub fn watch(exhibit: Exhibit) {
  rerun = rerun_of(exhibit.panel.floor, exhibit.mark) else return
  @chair.watch(rerun)
  @is_paused = false

  // The button stays in view for as long as it says "Up next".
  if @chair.up_next is none {
    Window.scroll_into_view("stage")
    Window.focus("stage")
  }
}

pub fn stop_watching() { @chair.stop_watching() }

// Someone who'd rather things didn't move gets a still of the first snip, until they press Play.
task respect_reduced_motion {
  if Window.matches_media("(prefers-reduced-motion: reduce)") {
    @is_paused = true
    @chair.advance(2.4)
  }
}

task keep_time {
  run while not @is_paused

  var last_frame = await Window.next_frame()
  loop {
    now = await Window.next_frame()

    // A hidden tab gets no frames, so a long gap counts as a short one.
    advance(F64(@pace) * min(now - last_frame, 250.0) / 1000.0)
    last_frame = now
  }
}

fn advance(seconds: F64) {
  since = @chair.session().salon.sitting.clock
  @chair.advance(seconds)
  for noise in noises(@chair.session().salon.sitting, since) { sound.play(noise) }

  if not @keeper.is_finished() and @chair.new_floor() is some(floor) {
    @keeper.finish(floor, takeover: @chair.takeover())
    save_floors()
  }

  if @chair.session().salon.sitting.scene == :gone { call_next_sitter() }
}

fn call_next_sitter() {
  if @keeper.is_finished() { @keeper.hang(@saved.value) }
  if @chair.up_next is not none { Window.scroll_into_view("stage") }
  @chair.call_next()
}

// There may be room by now, and the floors that wait would go with the page.
task save_on_leaving {
  loop {
    await Window.wait_for(["pagehide"])
    if not @keeper.unsaved().is_empty() { save_floors() }
  }
}

// If the browser refuses, nothing changes, and the floors wait for the next try.
fn save_floors() {
  stored = Storage.get(:local, frieze_key)
  @saved.read_again()
  before = @saved.value
  if not write(@keeper.to_save(before), stored) { return }
  @keeper.note_saved(before)

  // Text that couldn't be read is set aside, where a slot would put it.
  if @saved.is_unreadable { _ = Storage.set(:local, "{frieze_key}.unread", stored) }
  @saved.read_again()
}

// Recordings make way for floors. This returns false if the browser refuses even the floors alone.
fn write(take frieze: Frieze, stored: Str?) -> Bool {
  while not Storage.set_if_unchanged(:local, frieze_key, stored, json.encode(frieze)) {
    if not frieze.drop_oldest_recording() { return false }
  }

  true
}
