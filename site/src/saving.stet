// The frieze in the browser's storage, and this tab's floors on their way there.
import json
import storage
import ./salon/frieze { Floor, Frieze, Panel }
import ./salon/keeper { Keeper, Mark, Takeover }

const frieze_key = "frieze"

pub data Exhibit { panel: Panel, mark: Mark, is_saved: Bool }

// This is only read. A slot whose save has failed passes off its own value as the saved one, and
// stops hearing other tabs.
live saved = storage.slot(frieze_key, Frieze {})

var keeper = Keeper()

// What this tab shows, and how many of those panels came after the floor that's in the salon.
pub live frieze = @keeper.on_show(@saved.value)
pub live newer_panels = @keeper.newer_panels(@saved.value)

// The panels for the gallery, with the newest first. If what's stored turns unreadable, none is
// saved, though the slot holds on to them until the next save puts them back.
pub live exhibits = @keeper.marked_panels(@saved.value).reversed().map(((panel, mark)) => {
  Exhibit { panel, mark, is_saved: mark is :saved(_) and not @saved.is_unreadable }
})

// This counts the floor in the salon too, from its last snip on.
pub live unsaved_floors = @keeper.unsaved().size

// Whether `finish` has been given the floor that's in the salon.
pub live is_finished = @keeper.is_finished()

pub fn number_of(mark: Mark) -> Int { @keeper.number_of(mark, @saved.value) }

// The last snip has been made.
pub fn finish(floor: Floor, takeover: Takeover?) {
  @keeper.finish(floor, takeover: takeover)
  save_floors()
}

// That floor has slid up.
pub fn hang() { @keeper.hang(@saved.value) }

// There may be room by now, and the floors that wait would go with the page.
task save_on_leaving {
  loop {
    await Window.wait_for(["pagehide"])
    if @unsaved_floors > 0 { save_floors() }
  }
}

// If the browser refuses, nothing changes, and the floors wait for the next try.
fn save_floors() {
  stored = Storage.get(:local, frieze_key)
  @saved.read_again()
  before = @saved.value
  if not write(@keeper.to_save(before), stored) { return }
  @keeper.note_saved(before)

  // Text that couldn't be read is set aside, where a slot would put it.
  if @saved.is_unreadable { _ = Storage.set(:local, "{frieze_key}.unread", stored) }
  @saved.read_again()
}

// Recordings make way for floors. This returns false if the browser refuses even the floors alone.
fn write(take frieze: Frieze, stored: Str?) -> Bool {
  while not Storage.set_if_unchanged(:local, frieze_key, stored, json.encode(frieze)) {
    if not frieze.drop_oldest_recording() { return false }
  }

  true
}
