// The finished floors, which are kept between visits to the page.
import json { Json }
import ../rules/haircut { Band }
import ./cue { Cue, are_in_order }
import ./dials { Dials }
import ./recording { Recording }

// The salon never closes, so the frieze can't keep everything.
pub const most_panels = 48

// `original` is a panel's number, and `first_snip` the first after the viewer took over. The queue
// had got as far as `last_visit`, whose own floor may come down before this one does.
pub data Retake { original: Int, first_snip: Int, last_visit: Int }

// `dials` is none if they were turned between one snip and another.
pub data Floor {
  visit: Int,
  bands: List<Band>,
  overreactions: Int,
  dials: Dials?,
  is_meddled: Bool = false,
  retake: Retake? = none,
  recording: Recording? = none,
}

Floor is Json

pub fn Floor.cues(self) -> List<Cue>? {
  cues = try (try @recording).cues(@visit, @bands)
  if are_in_order(cues) { cues } else { none }
}

// Panels have numbers of their own, since two tabs may finish the same visit.
pub data Panel { key number: Int, floor: Floor }
Panel is Json

pub data Frieze { panels: List<Panel> = [] }
Frieze is Json

// A saved count may be any number at all, and after the largest it starts again.
pub fn count_on(count: Int) -> Int { count.checked_add(1) else 1 }

fn Frieze.newest_number(self) -> Int { @panels.last()?.number else 0 }

// The number that a floor gets if it's added after this many others.
pub fn Frieze.number_after(self, others: Size) -> Int {
  @newest_number().checked_add(others + 1) else others + 1 - (Int.max_value() - @newest_number())
}

fn Frieze.next_panel(self, floor: Floor) -> Panel {
  Panel { number: count_on(@newest_number()), floor }
}

// The visit of the newest floor that isn't a retake.
pub fn Frieze.last_visit(self) -> Int {
  newest = @panels.last() else return 0
  newest.floor.retake?.last_visit else newest.floor.visit
}

pub fn Frieze.next_visit(self) -> Int {
  // Whatever was saved, there's a next sitter.
  claim never panics

  count_on(@last_visit())
}

pub fn Frieze.add(edit self, floor: Floor) {
  // The floor goes up exactly as it was laid, and only the oldest panels ever come down.
  claim @panels.size == min(old @panels.size + 1, 48)
  claim @panels[@panels.size - 1].floor == floor
  claim @panels[..@panels.size - 1] == (old @panels)[old @panels.size + 1 - @panels.size..]
  claim never panics

  @panels.push(@next_panel(floor))
  if @panels.size > most_panels { @panels.remove_range(0, @panels.size - most_panels) }
}

// It's the newest 48 of the panels from before, each with its number, followed by these floors,
// which are numbered on from them.
pub spec fn Frieze.extends(self, before: Frieze, floors: [Floor]) -> Bool {
  if floors.is_empty() { return self == before }
  dropped = max(0, before.panels.size + floors.size - 48)
  kept = before.panels.size - dropped
  @panels.size == kept + floors.size and every i, panel in @panels {
    if i < kept {
      panel == before.panels[dropped + i]
    } else {
      panel.floor == floors[i - kept] and panel.number == before.number_after(i - kept)
    }
  }
}

pub fn Frieze.followed_by(self, floors: [Floor]) -> Frieze {
  claim result.extends(self, floors)

  var frieze = self
  for floor in floors { frieze.add(floor) }

  frieze
}

fn Panel.unrecorded(self) -> Panel { Panel { ..self, floor: Floor { ..@floor, recording: none } } }

// Returns false if there's none left.
pub fn Frieze.drop_oldest_recording(edit self) -> Bool {
  claim result == any panel in old @panels { panel.floor.recording is not none }

  // Every floor keeps its place, its picture and its caption.
  claim @panels.size == old @panels.size
  claim every i, panel in @panels {
    before = (old @panels)[i]
    is_oldest = every older in 0..i { (old @panels)[older].floor.recording is none }
    panel == if is_oldest { before.unrecorded() } else { before }
  }

  oldest = @panels.find_where(panel => panel.floor.recording is not none) else return false
  @panels[oldest].floor.recording = none
  true
}

// A panel, and the frieze that it was added to. A full frieze without this panel has room for one
// that has come down, and each save in another tab makes that a later one. So it may be any of
// those in `before`, which storage no longer has.
pub data Addition { panel: Panel, before: Frieze }

pub fn Frieze.addition(self, floor: Floor) -> Addition {
  Addition { panel: @next_panel(floor), before: self }
}

// The panel may have lost its recording since.
pub fn Frieze.place_of(self, addition: Addition) -> Size? {
  @panels.find_last_where(panel => {
    panel.number == addition.panel.number and panel.unrecorded() == addition.panel.unrecorded()
  })
}

// The frieze with one addition undone, whatever has been added since.
pub fn Frieze.without(self, addition: Addition) -> Frieze {
  place = @place_of(addition) else return self
  var panels = @panels
  panels.remove_range(place, place + 1)

  // `place` of the older panels are still up, and there's now room for the one before those.
  older = addition.before.panels
  if @panels.size == most_panels and place < older.size {
    panels.insert(0, older[older.size - place - 1])
  }

  Frieze { panels }
}
