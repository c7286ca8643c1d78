// What the keys and the toolbar do.
import icons { Icon }
import widgets/dialog
import widgets/shortcuts { Command }
import ./game
import ./help { Help }

type Action = more_seed | more_meat | serve | next_griffin | pause | hurry | help

const commands: List<Command<Action>> = [
  Command { id: :more_seed, label: "Pick a dish with more seed", keys: "a" },
  Command { id: :more_meat, label: "Pick a dish with more meat", keys: "d" },
  Command { id: :serve, label: "Serve it near the watched griffin", keys: "s" },
  Command { id: :next_griffin, label: "Watch the next griffin", keys: "n" },
  Command { id: :pause, label: "Pause", keys: "p" },
  Command { id: :hurry, label: "Hurry", keys: "h" },
  Command { id: :help, label: "How to play", keys: "?" },
]

var listener = shortcuts.Listener()
var shows_help = false

pub fn press(event: KeyEvent) {
  if @listener.press(event, commands) is some(chosen) { perform(chosen) }
}

fn perform(chosen: Action) {
  match chosen {
    :more_seed => game.pick_next(-1)
    :more_meat => game.pick_next(1)
    :serve => game.serve_near_watched()
    :next_griffin => game.watch_next(1)
    :pause => game.toggle_pace(:paused)
    :hurry => game.toggle_pace(:hurried)
    :help => @shows_help = true
  }
}

pub view Toolbar() {
  <footer>
    <Tool label="Pause" aria-pressed={game.pace == :paused} on.click={perform(:pause)}>
      <Icon name={icons.pause}/>
    </Tool>
    <Tool label="Hurry" aria-pressed={game.pace == :hurried} on.click={perform(:hurry)}>
      <Icon name={icons.fast_forward}/>
    </Tool>
    <button class="ghost end" on.click={perform(:help)}>"How to play"</button>
  </footer>
  if @shows_help {
    <dialog.Dialog aria-label="How to play" on.close={@shows_help = false}>
      <Help/>
      <shortcuts.Sheet commands={commands}/>
      <footer>
        <button class="primary" on.click={@shows_help = false}>"Back to the garden"</button>
      </footer>
    </dialog.Dialog>
  }
}

view Tool(label: Str, children: view(), ...button) {
  <button class="icon" aria-label={label} data-tip={label} ...>children()</button>
}
