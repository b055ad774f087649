import ./frieze { Panel }
import ./helpers { plain_floor }
import ./recording { Recording }

type Tab = Int where 0 <= it <= 2

// A tab's floor is finished, or slides up if it was finished already. Or the tab just tries again.
type Step = go_on(tab: Tab, has_room: Bool) | retry(Tab) | reload(Tab)

// Floors are told apart by their visits. `saved` has every one that was ever saved.
type Model {
  saved: List<Int>,
  unsaved: List<List<Int>> = [[], [], []],
  in_salon: List<Int?> = [none, none, none],
}

fn Model.save(edit self, tab: Tab) { @saved.append(replace(edit @unsaved[tab], [])) }

// What the model expects, which is worked out without the frieze's own code.
fn modeled_frieze(visits: [Int], left_out: Int? = none) -> Frieze {
  var panels = List<Panel>()
  for i, visit in visits {
    if left_out != visit {
      panels.push(Panel { number: i + 1, floor: plain_floor(visit) })
    }
  }

  Frieze { panels: panels[max(0, panels.size - 48)..] }
}

// A save that the browser takes.
fn Keeper.save(edit self, edit frieze: Frieze) {
  before = replace(edit frieze, @to_save(frieze))
  @note_saved(before)
}

fn expect_like_model(old_floors: Size, steps: [Step]) {
  var model = Model { saved: List.filled_by(old_floors, i => -1 - i) }
  var saved = modeled_frieze(model.saved), keepers = List.filled(3, Keeper())
  for visit, step in steps {
    match step {
      :go_on(tab, _) if model.in_salon[tab] is not none => {
        keepers[tab].hang(saved)
        model.in_salon[tab] = none
        if model.unsaved[tab].size > 48 { model.unsaved[tab].remove_range(0, 1) }
      }
      :go_on(tab, has_room) => {
        keepers[tab].finish(plain_floor(visit))
        model.in_salon[tab] = visit
        model.unsaved[tab].push(visit)
        if has_room {
          keepers[tab].save(edit saved)
          model.save(tab)
        }
      }
      :retry(tab) => {
        keepers[tab].save(edit saved)
        model.save(tab)
      }
      :reload(tab) => {
        keepers[tab] = Keeper()
        model.in_salon[tab] = none
        model.unsaved[tab].clear()
      }
    }

    expect saved == modeled_frieze(model.saved)
    for tab, keeper in keepers {
      (unsaved, in_salon) = (model.unsaved[tab], model.in_salon[tab])
      expect keeper.on_show(saved) == modeled_frieze(model.saved + unsaved, left_out: in_salon)
      expect keeper.waiting.map(entry => entry.floor)
        == unsaved.filter(other => in_salon != other).map(other => plain_floor(other))
    }
  }
}

test "three tabs show and save what a plain list would, however their steps interleave" (
  steps: List<Step>,
) {
  for old_floors in [0, 45, 48, 60] { expect_like_model(old_floors, steps) }
}

test "a tab stays at its bow while another fills the frieze" {
  first = Step.go_on(0, each(false, true))
  expect_like_model(each(0, 48), [first] + List.filled(100, Step.go_on(1, true)) + [first])
}

test "when more than 48 floors wait, the newest 48 are kept" {
  steps = List.filled(102, Step.go_on(0, false)) + List.filled(2, Step.go_on(0, true))
  expect_like_model(each(0, 48), steps)
}

test "a floor isn't hung early for having lost its recording" {
  var keeper = Keeper(), saved = Frieze {}
  keeper.finish(Floor { ..plain_floor(1), recording: Recording([], 1, []) })
  keeper.save(edit saved)
  expect saved.drop_oldest_recording() and not saved.drop_oldest_recording()
  expect keeper.on_show(saved).panels.is_empty() and keeper.newer_panels(saved) == 0
}

test "a mark follows its floor's number, also past the largest that there is" {
  newest = each(7, Int.max_value() - 2, Int.max_value())
  var keeper = Keeper()
  var saved = Frieze { panels: [Panel { number: newest, floor: plain_floor(0) }] }
  for visit in 1..=3 {
    keeper.finish(plain_floor(visit))
    keeper.hang(saved)
  }

  marks = keeper.marked_panels(saved).map(((_, mark)) => mark)
  for round in 0..3 {
    if round == 1 { keeper.save(edit saved) }
    saved.add(plain_floor(9))
    expect marks.map(mark => keeper.number_of(mark, saved))
      == keeper.on_show(saved).panels
        .filter(panel => panel.floor.visit < 9)
        .map(panel => panel.number)
  }
}

// A tab finishes a visit, or retakes one of the floors that it shows.
type Turn = visit | retake(age: u8)

// The floors' overreactions serve as names.
test "a retake names its original and leaves the queue alone, whichever saves fail" (
  turns: List<(Tab, Turn, Bool)>,
) {
  var saved = Frieze {}, keepers = List.filled(3, Keeper()), originals = Map<Int, Int>()
  for name, (tab, turn, has_room) in turns[..min(turns.size, 48)] {
    floor = Floor { ..plain_floor(100 + name), overreactions: name }
    panels = keepers[tab].marked_panels(saved).reversed()
    if turn is :retake(choice) and not panels.is_empty() {
      (chosen, original) = panels[choice % panels.size]
      originals[name] = chosen.floor.overreactions
      keepers[tab].finish(floor, takeover: Takeover { original, first_snip: 1 })
    } else {
      keepers[tab].finish(floor)
    }

    if has_room { keepers[tab].save(edit saved) }
    keepers[tab].hang(saved)
    for frieze in keepers.map(keeper => keeper.on_show(saved)) + [saved] {
      for panel in frieze.panels {
        named =
          panel.floor.retake.map(retake => frieze.panels[retake.original - 1].floor.overreactions)
        expect named == originals.get(panel.floor.overreactions)
      }

      newest = frieze.panels.last_where(panel => panel.floor.retake is none)
      expect frieze.next_visit() == (newest?.floor.visit else 0) + 1
    }
  }
}

test "retakes that push their original off the frieze keep its number, and its place in the queue" {
  has_room = each(false, true)
  var keeper = Keeper(), saved = modeled_frieze([1, 2])
  keeper.finish(plain_floor(7))
  original = Mark.own(0)
  for _ in 0..48 {
    if has_room { keeper.save(edit saved) }
    keeper.hang(saved)
    keeper.finish(plain_floor(1), takeover: Takeover { original, first_snip: 1 })
  }

  if has_room { keeper.save(edit saved) }
  keeper.hang(saved)
  if not has_room { saved.add(plain_floor(20)) }
  keeper.save(edit saved)
  expect saved.panels.map(panel => panel.floor.retake?.original) == List.filled(48, some(3))
  expect saved.next_visit() == 8
}
