// One tab's own floors, from the last snip until they're both saved and hung.
import ./frieze { Addition, Floor, Frieze, Panel, Retake, most_panels }

// Which floor is meant. One of the tab's own may change its number until it's saved, so it goes by
// how many the tab had finished before it.
pub type Mark = saved(number: Int) | own(turn: Size)

pub data Takeover { original: Mark, first_snip: Int }

// `last_visit` is that of the newest floor up to this one that isn't a retake, if that's unsaved
// too. A retake's numbers aren't known until it's saved.
pub data Unsaved { floor: Floor, takeover: Takeover?, last_visit: Int? }

// The floor that's in the salon.
type Underfoot = unfinished | unsaved(Unsaved) | saved(Addition)

pub type Keeper {
  // These have slid up, but couldn't be saved. The oldest is first.
  pub readonly waiting: List<Unsaved> = [],
  underfoot: Underfoot = :unfinished,

  // The last number that each of the tab's earlier floors had, as it was saved or came down.
  numbers: List<Int> = [],
}
  // No floor is saved ahead of one that was finished before it.
  claim if @underfoot is :saved(_) { @waiting.is_empty() }

pub fn Keeper.new() -> Keeper { Keeper {} }

pub fn Keeper.is_finished(self) -> Bool { @underfoot is not :unfinished }

pub fn Keeper.unsaved(self) -> List<Unsaved> {
  if @underfoot is :unsaved(floor) { @waiting + [floor] } else { @waiting }
}

pub fn Keeper.finish(edit self, floor: Floor, takeover: Takeover? = none) {
  require not @is_finished()
  claim @is_finished()
    and @unsaved().last() is some(newest)
    and @unsaved() == (old self).unsaved() + [newest]
    and newest.floor == floor
    and newest.takeover == takeover
  claim @waiting == old @waiting

  last_visit = if takeover is none { some(floor.visit) } else { @waiting.last()?.last_visit }
  @underfoot = :unsaved(Unsaved { floor, takeover, last_visit })
}

// The floor as it would be saved now.
fn Keeper.numbered(self, unsaved: Unsaved, saved: Frieze) -> Floor {
  takeover = unsaved.takeover else return unsaved.floor
  retake = Retake {
    original: @number_of(takeover.original, saved),
    first_snip: takeover.first_snip,
    last_visit: unsaved.last_visit else saved.last_visit(),
  }

  Floor { ..unsaved.floor, retake }
}

fn Keeper.all_numbered(self, floors: [Unsaved], saved: Frieze) -> List<Floor> {
  // Each floor is as it was finished, except that a retake has gained its numbers.
  claim result.size == floors.size and every i, floor in result {
    floor
      == if floors[i].takeover is none {
        floors[i].floor
      } else {
        Floor { ..floors[i].floor, retake: floor.retake }
      }
  }

  floors.map(floor => @numbered(floor, saved))
}

// What to write in place of the saved frieze. It has every unsaved floor.
pub fn Keeper.to_save(self, saved: Frieze) -> Frieze {
  // Each goes up once, in the order that they were finished, and only 48 newer ones take one down.
  claim result.extends(saved, @all_numbered(@unsaved(), saved))

  saved.followed_by(@all_numbered(@unsaved(), saved))
}

// The browser has taken what `to_save` made of this frieze.
pub fn Keeper.note_saved(edit self, before: Frieze) {
  claim @unsaved().is_empty() and @is_finished() == (old self).is_finished()

  // Saving changes nothing that the tab shows. So the floor in the salon isn't hung early, and no
  // old panel comes down for it.
  claim if before.panels.size <= 48 {
    @on_show((old self).to_save(before)) == (old self).on_show(before)
  }

  floors = @all_numbered(@unsaved(), before)
  underfoot = match @underfoot {
    :unsaved(_) => Underfoot.saved(@on_show(before).addition(floors[floors.size - 1]))
    else => @underfoot
  }

  @settle_numbers(floors.size, before)
  @waiting.clear()
  @underfoot = underfoot
}

// The salon's floor has slid up.
pub fn Keeper.hang(edit self, saved: Frieze) {
  spec floors = (old self).unsaved()
  claim not @is_finished() and @waiting == floors[max(0, floors.size - 48)..]

  unsaved = @unsaved()
  dropped = max(0, unsaved.size - most_panels)
  @settle_numbers(dropped, saved)
  @waiting = unsaved[dropped..]
  @underfoot = :unfinished
}

fn Keeper.settle_numbers(edit self, floors: Size, saved: Frieze) {
  @numbers.append(List.filled_by(floors, others => saved.number_after(others)))
}

pub fn Keeper.number_of(self, mark: Mark, saved: Frieze) -> Int {
  match mark {
    :saved(number) => number
    :own(turn) => @numbers.get(turn) else saved.number_after(turn - @numbers.size)
  }
}

// What this tab shows: the saved floors, apart from one that's still in the salon, and then those
// that wait.
pub fn Keeper.on_show(self, saved: Frieze) -> Frieze {
  claim if not @is_finished() or @unsaved().size > 0 {
    result.extends(saved, @all_numbered(@waiting, saved))
  }

  if @underfoot is :saved(addition) { return saved.without(addition) }
  saved.followed_by(@all_numbered(@waiting, saved))
}

// The panels that are on show, each with its mark. The tab's own are those that wait.
pub fn Keeper.marked_panels(self, saved: Frieze) -> List<(Panel, Mark)> {
  panels = @on_show(saved).panels
  first_own = panels.size - @waiting.size
  List.filled_by(panels.size, place => {
    panel = panels[place]
    if place < first_own { return (panel, Mark.saved(panel.number)) }
    (panel, Mark.own(@numbers.size + place - first_own))
  })
}

// How many of the saved panels came after the floor that's in the salon.
pub fn Keeper.newer_panels(self, saved: Frieze) -> Size {
  :saved(addition) = @underfoot else return 0
  place = saved.place_of(addition) else return saved.panels.size
  saved.panels.size - place - 1
}
