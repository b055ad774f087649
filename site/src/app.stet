import widgets/shortcuts { Command, Listener }
import widgets/tooltips { Tooltips }
import ./clock
import ./controls { Controls }
import ./double_click { GuardedMain }
import ./gallery { Gallery }
import ./picture { Picture }
import ./rules/sides { Side }
import ./show
import ./tally { Tally }

type Shortcut = nudge(Side) | pause

const commands: List<Command<Shortcut>> = [
  Command { id: :nudge(:left), label: "Nudge the chin left", keys: "left" },
  Command { id: :nudge(:right), label: "Nudge the chin right", keys: "right" },
  Command { id: :pause, label: "Pause or play", keys: "p" },
]

var listener = Listener()

fn hear_key(event: KeyEvent) {
  shortcut = @listener.press(event, commands) else return
  match shortcut {
    :nudge(side) => show.touch(:gentle_nudge(side))
    :pause => if not event.repeat { clock.toggle_pause() }
  }
}

view Page() {
  <GuardedMain class="dark" on.keydown={hear_key(event)}>
    <div class="salon">
      <header>
        <h1>"Just Evening It Up"</h1>
        <p>"Two rivals, one head. Every cut is perfectly level, until the head moves."</p>
      </header>
      <Picture/>
      <Controls/>
      <Tally/>
    </div>
    <Gallery/>
    <Tooltips/>
  </GuardedMain>
}
